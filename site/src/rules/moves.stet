// Explains what a repack did, by comparing the log before it with the log after.
import ./breaks { Slot }
import ./packing
import ./reasons { Move, MoveReason, Reason }
import ./rundown { Rundown }
import ./spots { Spot }
import ./traffic { Traffic }

// `rundown` goes with `after`. `is_put_back` says that `after` is an earlier log, and so isn't the
// packer's doing. `new_standby` is the standby break that has just joined those to come, if any.
type Comparison {
  before: read Traffic,
  after: read Traffic,
  rundown: read Rundown,
  is_put_back: Bool,
  new_standby: Slot?,
}

pub fn between(
  before: Traffic,
  after: Traffic,
  rundown: Rundown,
  is_put_back: Bool = false,
) -> List<Move> {
  slots = after.planned.map(plan => plan.slot)
  new_standby = packing.joining_standby(before.planned, slots)
  comparison = Comparison { before, after, rundown, is_put_back, new_standby }
  var leaving = List<Move>(), placed = List<(Spot, Slot)>()
  for spot in after.unaired {
    (from, to) = (before.slot_of(spot), after.slot_of(spot))
    if from?.id == to?.id { continue }
    if from is some(slot) {
      leaving.push(Move { spot, from, to, reason: comparison.why_it_left(spot, slot, to) })
    } else if to is some(slot) {
      placed.push((spot, slot))
    }
  }

  var moves = leaving.sorted_by(rank)
  for (spot, slot) in placed {
    moves.push(Move { spot, from: none, to: slot, reason: why_placed(slot, leaving) })
  }

  moves
}

// A reshuffled spot is listed among those that were outbid if it has no room, and otherwise among
// those that made way.
fn rank(move: Move) -> Int {
  if move.reason is not :reshuffled { return Int(move.reason) }
  Int(if move.to is none { Reason.outbid } else { Reason.made_way })
}

// Why a spot that had no room now has a place in this break.
fn why_placed(slot: Slot, leaving: [Move]) -> MoveReason {
  has_put_one_out = leaving.any(
    move => move.from?.id == slot.id and move.to is none and move.reason is :outbid | :reshuffled
  )
  if has_put_one_out { :took_a_place } else { :room_opened }
}

fn Comparison.why_it_left(self, spot: Spot, from: Slot, to: Slot?) -> MoveReason {
  if @before.on_air is some(playout) and playout.plan.spots.has(spot) {
    has_begun = playout.airings().any(airing => airing.spot() == spot)
    return if has_begun { :cut_off } else { :never_reached }
  }

  segment = @rundown.break_by_id(from.id)
  slid = Slot { id: segment.id, start: segment.start, length: segment.timing.length }
  newcomers = @newcomers_to(from)
  match @rundown.loss(segment) {
    some(:canceled) => :canceled
    some(:news) => :news
    some(:out_of_time) => :out_of_time
    none if not slid.is_in_hours_of(spot) => :hours
    none if to?.id == spot.booked_break => :went_home
    none if @is_put_back => :put_back
    none if slid.length < from.length => :shortened
    none if to is none and newcomers.sum(it => it.price) > spot.price => :outbid
    none if to is none => :reshuffled
    none if to == @new_standby and from.start >= @rundown.game_end() => :pulled
    none if not newcomers.is_empty() => :made_way
    none => :reshuffled
  }
}

// The spots that are in this break after the change, and weren't before it.
fn Comparison.newcomers_to(self, slot: Slot) -> List<Spot> {
  plan = @after.planned.first_where(it => it.slot.id == slot.id) else return []
  plan.spots.filter(spot => @before.slot_of(spot)?.id != slot.id)
}
