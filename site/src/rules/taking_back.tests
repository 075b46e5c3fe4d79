// A coordinator tries calls and takes them back, and notes each log that the lull has shown.
import ./breaks { Break, Slot }
import ./clock { closing_time }
import ./coordinator { breaks_ahead }
import ./evening { Command, Evening }
import ./reasons { Move }
import ./packing
import ./records { OwedLine }
import ./segments { Segment }

// The picks are the four nearest breaks, and the last that starts before 10:00. They're few and the
// waits are short, so that the calls often come back to an earlier log.
type Pick = near(Place) | last
type Place = Int where 0 <= it <= 3

// These checks take each call to make one change, and standing by can add a second. The last test
// below has a standby break.
type Step = coordinator.Step<Pick, u8>
  where it is not :stand_by | :toggle_standing | :call(:stand_by)

type Start = Int where 0 <= it < closing_time

data Noted { slots: List<Slot>, planned: List<Break>, at_risk: List<OwedLine>, losses: List<Move> }

fn note(evening: Evening) -> Noted {
  Noted {
    slots: evening.rundown.slots_after(evening.now),
    planned: evening.traffic.planned,
    at_risk: records.owed(evening),
    losses: evening.traffic.waiting().filter_map(spot => evening.traffic.loss_of(spot)),
  }
}

fn is_refilled(before: Evening, after: Evening) -> Bool {
  (slots, unaired) = (note(after).slots, after.traffic.unaired)
  opened = packing.open_standby(before.traffic.planned, slots, unaired, after.rundown.game_end())
  after.traffic.planned == packing.repack(opened, slots, unaired)
}

// A spot is owed for its last move since `entries` were listed, or else for what it was before.
fn check_reasons(before: Noted, after: Evening, entries: Int) {
  moves = after.entries[entries..].flat_map(entry => entry.moves)
  for spot in after.traffic.waiting() {
    loss = moves.last_where(move => move.spot == spot)
      else before.losses.first_where(it => it.spot == spot)
    expect loss is not none and after.traffic.loss_of(spot) == loss
  }
}

fn wait_one_second(edit evening: Evening, edit lull: List<Noted>) {
  entries = evening.entries.size
  evening.advance(1)
  if evening.entries.size > entries or evening.traffic.on_air?.seconds == 0 {
    check_reasons(lull[lull.size - 1], evening, entries)
    lull = [note(evening)]
  }
}

fn call(edit evening: Evening, edit lull: List<Noted>, command: Command) {
  if not evening.allows(command) { return }
  before = copy evening
  evening.obey(command)
  if evening.traffic.on_air != before.traffic.on_air { lull.clear() }
  now = note(evening)
  earlier = copy lull.first_where(it => it.slots == now.slots)
  expect if earlier is some(it) { now == it } else { is_refilled(before, evening) }
  if earlier is none { check_reasons(note(before), evening, before.entries.size) }
  expect evening.traffic.airings() == before.traffic.airings()
  check_entry(before, evening, earlier is not none)
  check_offers(evening)
  if command is :restore_break(id) { check_canceled_again(before, evening, id) }
  lull.push(now)
}

// Each break that has yet to start has either Cancel or Restore, whether or not it can air. The
// only other that has a button is the one on the air.
fn check_offers(evening: Evening) {
  for segment in evening.rundown.segments.map(it => it.as_logged()) {
    is_ahead = segment.is_break() and segment.start > evening.now and not evening.is_over()
    is_on_air = evening.traffic.on_air?.plan.slot.id == segment.id
    expect evening.allows(:restore_break(segment.id)) == (is_ahead and segment.timing.is_canceled)
    expect evening.allows(:cancel_break(segment.id))
      == (is_on_air or (is_ahead and not segment.timing.is_canceled))
  }
}

fn check_canceled_again(before: Evening, restored: Evening, id: Int) {
  var canceled = copy restored
  canceled.obey(:cancel_break(id))
  expect canceled.rundown == before.rundown and note(canceled) == note(before)
}

// The call is listed with just the spots that it moved, and each reason is true.
fn check_entry(before: Evening, after: Evening, is_put_back: Bool) {
  expect after.entries.size == before.entries.size + 1
  moves = after.entries[before.entries.size].moves
  moved = after.traffic.unaired.filter(
    spot => before.traffic.slot_of(spot)?.id != after.traffic.slot_of(spot)?.id
  )
  expect moves.map(move => move.spot.id).sorted() == moved.map(spot => spot.id).sorted()
  for move in moves {
    expect move.from == before.traffic.slot_of(move.spot)
    expect move.to == after.traffic.slot_of(move.spot)
    expect (move.reason is :room_opened | :took_a_place) == (move.from is none)
    left = after.rundown.break_by_id(move.from?.id else continue)
    expect match move.reason {
      :cut_off | :never_reached => before.traffic.on_air?.plan.slot.id == left.id
      :canceled => left.timing.is_canceled
      :news => after.rundown.bulletins.any(it => it.has(left.start))
      :out_of_time => left.end() > closing_time
      :hours => left.start < move.spot.hours.start or move.spot.hours.end < left.end()
      :went_home => move.to?.id == move.spot.booked_break
      :shortened =>
        not is_put_back and after.entries.last()?.source == :coordinator(:drop_time(left.id))
      :pulled => not is_put_back and move.to?.is_standby == true
      :outbid | :made_way | :reshuffled => not is_put_back
      :put_back => is_put_back
      :room_opened | :took_a_place | :came_back => false
    }
  }
}

fn picked(evening: Evening, pick: Pick) -> Segment? {
  ahead = breaks_ahead(evening)
  match pick {
    :near(place) => ahead.get(place)
    :last => ahead.last_where(it => it.start < closing_time)
  }
}

fn take_step(edit evening: Evening, edit lull: List<Noted>, step: Step) {
  match step {
    :wait(seconds) => for _ in 0..seconds { wait_one_second(edit evening, edit lull) }
    :next_break => {
      start = evening.traffic.planned.first()?.slot.start else return
      for _ in evening.now..start { wait_one_second(edit evening, edit lull) }
    }
    else => for command in step.calls(evening, pick => picked(evening, pick)) {
      call(edit evening, edit lull, command)
    }
  }
}

test "the log comes back with its breaks, or else is refilled" (
  seed: u16,
  start: Start,
  steps: [Step; 80],
) {
  set_time_limit(120s)
  var evening = Evening(seed)
  evening.advance(start)
  var lull: List<Noted> = [note(evening)]
  for step in steps { take_step(edit evening, edit lull, step) }
}

test "three calls can be taken back in any order, while a break runs to its end" {
  set_time_limit(120s)
  var evening = Evening(6)
  for _ in 0..3 { evening.advance_to_next_break() }
  first = note(evening)
  var lull: List<Noted> = [first]
  var steps: List<Step> = [:toggle_break(:near(2)), :toggle_break(:near(3)), :toggle_news]
  for step in steps[..2] { take_step(edit evening, edit lull, step) }
  while evening.traffic.on_air is not none { wait_one_second(edit evening, edit lull) }

  // The break that has ended is no longer among those to pick from.
  take_step(edit evening, edit lull, :toggle_news)
  steps = [:toggle_break(:near(1)), :toggle_break(:near(2)), :toggle_news]
  while not steps.is_empty() {
    take_step(edit evening, edit lull, steps.remove(each(0..steps.size)))
  }

  expect lull.size == 7 and note(evening) == first
}

test "a log isn't put back once the game has added to the list, even if no break moved" {
  var evening = Evening(6), buzzer = Evening(6)
  while not buzzer.game.is_over { buzzer.advance(1) }
  evening.advance(buzzer.now - 1)
  first = note(evening)
  evening.obey(:cancel_break(first.slots[0].id))
  evening.advance(1)
  before = copy evening
  evening.obey(:restore_break(first.slots[0].id))
  expect note(evening).slots == first.slots and note(evening) != first
  expect is_refilled(before, evening)
}

test "a break that's lost to the news doesn't end the lull when its time comes" {
  var evening = Evening(6)
  evening.obey(:cut_to_news)
  first = note(evening)
  id = first.slots[each(0..first.slots.size)].id
  evening.obey(:cancel_break(id))
  evening.advance(100)
  evening.obey(:restore_break(id))
  expect evening.rundown.segment_at(90).timing.missed == :news and note(evening) == first
}

test "the log comes back around a standby break too, with the clock running" {
  set_time_limit(120s)

  // In game 6, play is stopped for an injury at 1860 seconds.
  var evening = Evening(6)
  evening.advance(1860)
  first = note(evening)
  evening.obey(:stand_by)
  var lull: List<Noted> = [first, note(evening)]
  choices: List<Step> = [
    :toggle_break(:near(0)),
    :toggle_break(:near(1)),
    :toggle_break(:last),
    :toggle_news,
    :wait(4),
  ]
  for _ in 0..4 { take_step(edit evening, edit lull, choices[each(0..5)]) }
}
