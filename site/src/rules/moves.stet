// Explains what a repack did, by comparing the log before it with the log after.
import ./breaks { Slot }
import ./clock { short_time }
import ./packing
import ./rundown { Rundown }
import ./spots { Spot }
import ./traffic { Traffic }

// A change lists the spots that lost their places in this order, with the knock-on effects last.
// Those that had no room come after them all.
pub table Reason | label: Str {
  cut_off        | "Cut off partway"
  never_reached  | "Its break ended early"
  canceled       | "Its break was canceled"
  news           | "Its break was lost to news"
  out_of_time    | "Its break ran past 10:00"
  hours          | "Slid out of its hours"
  shortened      | "Its break was shortened"
  pulled         | "Pulled forward to a standby break"
  outbid         | "Outbid for its place"
  made_way       | "Made way for another spot"
  reshuffled     | "Lost its place in a reshuffle"
  went_home      | "Returned to its booked break"
  put_back       | "The earlier log was put back"
  room_opened    | "Room opened up"
  took_a_place   | "Took another spot's place"
  came_back      | "Its break came back without it"
}

// That a break came back is known only later, so just the report says it.
pub type MoveReason = Reason where it is not :came_back

// `from` is none if the spot was waiting for a place, and `to` is none if it now is.
pub data Move { spot: Spot, from: Slot?, to: Slot?, reason: MoveReason }

pub fn Move.outcome(self) -> Text {
  if @to is some(slot) { "→ {short_time(slot.start)}" } else { "No room" }
}

// Whether this move's reason stops being true if a break goes on the air in this slot.
pub fn Move.is_contradicted_by(self, slot: Slot) -> Bool {
  @from?.id == slot.id and match @reason {
    :canceled | :news | :out_of_time => true
    :hours => slot.is_in_hours_of(@spot)
    else => false
  }
}

// `rundown` goes with `after`. `is_put_back` says that `after` is an earlier log, and so isn't the
// packer's doing. `new_standby` is the standby break that has just joined those to come, if any.
type Comparison {
  before: read Traffic,
  after: read Traffic,
  rundown: read Rundown,
  is_put_back: Bool,
  new_standby: Slot?,
}

pub fn between(
  before: Traffic,
  after: Traffic,
  rundown: Rundown,
  is_put_back: Bool = false,
) -> List<Move> {
  slots = after.planned.map(plan => plan.slot)
  new_standby = packing.joining_standby(before.planned, slots)
  comparison = Comparison { before, after, rundown, is_put_back, new_standby }
  var leaving = List<Move>(), placed = List<(Spot, Slot)>()
  for spot in after.unaired {
    (from, to) = (before.slot_of(spot), after.slot_of(spot))
    if from?.id == to?.id { continue }
    if from is some(slot) {
      leaving.push(Move { spot, from, to, reason: comparison.why_it_left(spot, slot, to) })
    } else if to is some(slot) {
      placed.push((spot, slot))
    }
  }

  var moves = leaving.sorted_by(rank)
  for (spot, slot) in placed {
    moves.push(Move { spot, from: none, to: slot, reason: why_placed(slot, leaving) })
  }

  moves
}

// A reshuffled spot is listed among those that were outbid if it has no room, and otherwise among
// those that made way.
fn rank(move: Move) -> Int {
  if move.reason is not :reshuffled { return Int(move.reason) }
  Int(if move.to is none { Reason.outbid } else { Reason.made_way })
}

// Why a spot that had no room now has a place in this break.
fn why_placed(slot: Slot, leaving: [Move]) -> MoveReason {
  has_put_one_out = leaving.any(
    move => move.from?.id == slot.id and move.to is none and move.reason is :outbid | :reshuffled
  )
  if has_put_one_out { :took_a_place } else { :room_opened }
}

fn Comparison.why_it_left(self, spot: Spot, from: Slot, to: Slot?) -> MoveReason {
  if @before.on_air is some(playout) and playout.plan.spots.has(spot) {
    has_begun = playout.airings().any(airing => airing.spot() == spot)
    return if has_begun { :cut_off } else { :never_reached }
  }

  segment = @rundown.segment(from.id)
  slid = Slot { id: segment.id, start: segment.start, length: segment.length }
  newcomers = @newcomers_to(from)
  match @rundown.loss(segment) {
    some(:canceled) => :canceled
    some(:news) => :news
    some(:out_of_time) => :out_of_time
    none if not slid.is_in_hours_of(spot) => :hours
    none if to?.id == spot.booked_break => :went_home
    none if @is_put_back => :put_back
    none if slid.length < from.length => :shortened
    none if to is none and newcomers.sum(it => it.price) > spot.price => :outbid
    none if to is none => :reshuffled
    none if to == @new_standby and from.start >= @rundown.game_end() => :pulled
    none if not newcomers.is_empty() => :made_way
    none => :reshuffled
  }
}

// The spots that are in this break after the change, and weren't before it.
fn Comparison.newcomers_to(self, slot: Slot) -> List<Spot> {
  plan = @after.planned.first_where(it => it.slot.id == slot.id) else return []
  plan.spots.filter(spot => @before.slot_of(spot)?.id != slot.id)
}
