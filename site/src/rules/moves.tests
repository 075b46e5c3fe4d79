import ./clock { Span }
import ./samples { spot }
import ./segments { Part }

const printed = Rundown.as_printed()

// The first two breaks are at 7:01:30 and 7:11:40, and last two minutes each.
const first = printed.slots_after(0)[0]
const second = printed.slots_after(0)[1]

fn summary(moves: [Move]) -> List<(Int, Reason, Int?)> {
  moves.map(move => (move.spot.id, move.reason, move.to?.id))
}

fn moves_for(sold: [Spot], was: Rundown, now: Rundown) -> List<(Int, Reason, Int?)> {
  before = Traffic(sold, was.slots_after(0))
  var after = copy before
  after.forget_and_refill(now.slots_after(0))
  summary(between(before, after, now))
}

test "each change to a break is given as the reason that its spot left" {
  sold = [spot(1, :klix, 90, until: 900, booked_break: second.id)]
  reason = each(Reason.canceled, Reason.news, Reason.hours, Reason.shortened, Reason.out_of_time)
  var rundown = printed
  match reason {
    :canceled => rundown.change_break(second.id, :cancel)
    :news => rundown.add_bulletin(Span { start: 600, end: 800 })
    :hours => rundown.interrupt(400, Part { kind: :stoppage(:review), length: 81 })
    :shortened => rundown.resize(second.id, 89)
    else => rundown.interrupt(400, Part { kind: :stoppage(:review), length: 11_000 })
  }

  expect moves_for(sold, printed, rundown) == [(1, reason, some(first.id))]
  expect moves_for(sold, rundown, printed) == [(1, Reason.went_home, some(second.id))]
}

test "a spot that's outbid is listed after the one that took its place" {
  cheap = spot(1, :bison, until: 900, booked_break: first.id)
  dear = spot(2, :volta, price: 2000, until: 900, booked_break: second.id)
  var rundown = printed
  rundown.change_break(second.id, :cancel)
  expect moves_for([cheap, dear], printed, rundown)
    == [(2, Reason.canceled, some(first.id)), (1, Reason.outbid, none)]
}

test "leaving a break rebooks the spot that was cut off and the one behind it, and no other" {
  sold = [spot(1, :bison), spot(2, :fizzo), spot(3, :hops)]
  var before = Traffic(sold, [first, second])
  before.roll(first.start)
  for _ in 0..59 { before.run_one_second() }
  var after = copy before
  after.leave_break()
  after.forget_and_refill([second])
  expect summary(between(before, after, printed))
    == [(2, Reason.cut_off, some(second.id)), (3, Reason.never_reached, some(second.id))]
  expect after.airings().map(airing => airing.charge()) == [1000, 0]
}

test "a spot that moves over for a bumped one made way, and wasn't outbid" {
  third = printed.slots_after(0)[2]
  flexible = spot(1, :bison, booked_break: first.id)
  early = spot(2, :volta, until: 900, booked_break: second.id)
  var rundown = printed
  rundown.change_break(second.id, :cancel)
  expect moves_for([flexible, early], printed, rundown)
    == [(2, Reason.canceled, some(first.id)), (1, Reason.made_way, some(third.id))]
}
