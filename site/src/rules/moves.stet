// Explains what a repack did, by comparing the log before it with the log after.
import ./breaks { Slot }
import ./clock { short_time }
import ./packing
import ./rundown { Rundown }
import ./spots { Spot }
import ./traffic { Traffic }

// Why a spot lost its place. `rank` lists moves in this order, with the knock-on effects last.
pub table Cause | label: Str {
  cut_off       | "Cut off partway"
  never_reached | "Its break ended early"
  canceled      | "Its break was canceled"
  news          | "Its break was lost to news"
  out_of_time   | "Its break ran past 10:00"
  hours         | "Slid out of its hours"
  shortened     | "Its break was shortened"
  pulled        | "Pulled forward to a standby break"
  outbid        | "Outbid for its place"
  made_way      | "Made way for another spot"
  reshuffled    | "Lost its place in a reshuffle"
  went_home     | "Returned to its booked break"
  put_back      | "The earlier log was put back"
}

// `from` and `cause` are none if the spot was waiting for a place, and `to` is none if it now is.
// `took_a_place` says that the break which it joins has put out a spot that now has no room.
pub data Move { spot: Spot, from: Slot?, cause: Cause?, to: Slot?, took_a_place: Bool = false }

pub fn Move.reason(self) -> Text {
  if @cause is some(cause) { return cause.label }
  if @took_a_place { "Took another spot's place" } else { "Room opened up" }
}

pub fn Move.outcome(self) -> Text {
  if @to is some(slot) { "→ {short_time(slot.start)}" } else { "No room" }
}

// A reshuffled spot is listed among those that were outbid if it has no room, and otherwise among
// those that made way.
fn Move.rank(self) -> Int {
  match @cause {
    some(:reshuffled) => Int(if @to is none { Cause.outbid } else { Cause.made_way })
    some(cause) => Int(cause)
    none => Cause.all.size
  }
}

// Whether this move's reason stops being true if a break goes on the air in this slot.
pub fn Move.is_contradicted_by(self, slot: Slot) -> Bool {
  @from?.id == slot.id and match @cause {
    some(:canceled | :news | :out_of_time) => true
    some(:hours) => slot.is_in_hours_of(@spot)
    else => false
  }
}

// `is_put_back` says that `after` is an earlier log, and so isn't the packer's doing.
pub fn between(
  before: Traffic,
  after: Traffic,
  rundown: Rundown,
  is_put_back: Bool = false,
) -> List<Move> {
  joined = packing.joining_standby(before.planned, after.planned.map(plan => plan.slot))
  var moves = List<Move>()
  for spot in after.unaired {
    (from, to) = (before.slot_of(spot), after.slot_of(spot))
    if from?.id == to?.id { continue }
    cause = from.map(slot => {
      newcomers = newcomers_to(slot, before, after)
      cause_on_air(spot, before)
        else cause_in_plan(spot, slot, to, rundown, is_put_back, joined, newcomers)
    })

    moves.push(Move { spot, from, cause, to })
  }

  contested = moves
    .filter(move => move.to is none and move.cause is some(:outbid | :reshuffled))
    .filter_map(move => move.from?.id)
  for edit move in moves {
    move.took_a_place = move.to is some(slot) and contested.has(slot.id)
  }

  moves.sorted_by(move => move.rank())
}

// The spots that are in this break after the change, and weren't before it.
fn newcomers_to(slot: Slot, before: Traffic, after: Traffic) -> List<Spot> {
  plan = after.planned.first_where(it => it.slot.id == slot.id) else return []
  plan.spots.filter(spot => before.slot_of(spot)?.id != slot.id)
}

fn cause_on_air(spot: Spot, before: Traffic) -> Cause? {
  playout = try before.on_air
  if not playout.plan.spots.has(spot) { return none }
  if playout.airings().any(airing => airing.spot() == spot) { :cut_off } else { :never_reached }
}

// `joined` is the standby break that has just joined the breaks to come, if one has. `newcomers`
// are the spots that have joined the break that this one left.
fn cause_in_plan(
  spot: Spot,
  from: Slot,
  to: Slot?,
  rundown: Rundown,
  is_put_back: Bool,
  joined: Slot?,
  newcomers: [Spot],
) -> Cause {
  segment = rundown.segment(from.id)
  slid = Slot { id: segment.id, start: segment.start, length: segment.length }
  match rundown.loss(segment) {
    some(:canceled) => :canceled
    some(:news) => :news
    some(:out_of_time) => :out_of_time
    none if not slid.is_in_hours_of(spot) => :hours
    none if to?.id == spot.booked_break => :went_home
    none if is_put_back => :put_back
    none if slid.length < from.length => :shortened
    none if to is none and newcomers.sum(it => it.price) > spot.price => :outbid
    none if to is none => :reshuffled
    none if to == joined and from.start >= rundown.game_end() => :pulled
    none if not newcomers.is_empty() => :made_way
    none => :reshuffled
  }
}
