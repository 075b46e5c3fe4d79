// An advertiser checks its bill against a recording of the channel. These tests do the same, by
// watching each second of an evening while a coordinator does their worst.
import ./clock { closing_time, exact_time }
import ./coordinator
import ./evening { Command }
import ./log_rows { log_rows }
import ./records
import ./segments { Segment }

// Any break can be picked, even one that's over. The other two picks often cut a break short, or
// take a call back.
type Pick = any_break(u8) | on_air | last_changed
type Wait = Int where 0 <= it <= 1500

// Time passes only in a pause, which may end partway through a break, and three steps follow each.
data Pause { waits_for_break: Bool, wait: Wait }
type Step = coordinator.Step<Pick, Wait> where it is not :wait(_) | :next_break

// One unbroken run of a spot on the screen.
data Sighting { spot: Spot, break_id: Int, start: Int, seconds: Int }

fn watch(edit evening: Evening, edit tape: List<Sighting>, seconds: Int) {
  for _ in 0..min(seconds, closing_time - evening.now) {
    if evening.traffic.on_air?.current_cue()?.item is some(:spot(spot)) {
      segment = evening.rundown.segment_at(evening.now).as_logged()
      expect segment.start <= evening.now < segment.end()
      expect segment.is_break() and not evening.is_in_news() and spot.hours.has(evening.now)
      if tape.last() is some(last)
          and last.spot == spot
          and last.start + last.seconds == evening.now {
        tape[tape.size - 1].seconds += 1
      } else {
        tape.push(Sighting { spot, break_id: segment.id, start: evening.now, seconds: 1 })
      }
    }

    evening.advance(1)
  }
}

fn picked(evening: Evening, pick: Pick) -> Segment? {
  breaks = evening.rundown.breaks()
  match pick {
    :any_break(number) => breaks[number % breaks.size]
    :on_air => evening.rundown.segment_at(evening.now).as_logged()
    :last_changed => breaks.last_where(it => it.timing.is_canceled or it.has_extra_time())
  }
}

fn check_bill(evening: Evening, tape: [Sighting]) {
  accounts = Accounts.of(evening.traffic)
  whole = tape.filter(seen => seen.seconds == seen.spot.length)
  moved = whole.filter(seen => seen.break_id != seen.spot.booked_break)
  expect accounts.billed == Tally { count: whole.size, dollars: whole.sum(it => it.spot.price) }
  expect accounts.recovered == Tally { count: moved.size, dollars: moved.sum(it => it.spot.price) }
  expect accounts.sold.dollars
    == accounts.billed.dollars + accounts.to_come.dollars + accounts.unplaced.dollars
  expect Set.of(whole.map(seen => seen.spot.id)).size == whole.size
  expect evening.traffic.planned.map(plan => plan.slot) == evening.rundown.slots_after(evening.now)
  filled = evening.traffic.planned + evening.traffic.playouts().map(playout => playout.plan)
  for segment in evening.rundown.breaks() {
    expect filled.any(it => it.slot.id == segment.id) or evening.rundown.loss(segment) is not none
  }
}

// The live log has a row for the break that's on the air, and for each one to come.
fn check_log(evening: Evening) {
  rows = log_rows(evening)
  expect rows.filter_map(row => if row.status is :planned(plan) { plan } else { none })
    == evening.traffic.planned
  expect rows.first_where(row => row.status is :on_air(_))?.id
    == evening.traffic.on_air?.plan.slot.id
}

fn verdict(seen: Sighting) -> Text {
  if seen.seconds < seen.spot.length { return "Cut off" }
  if seen.break_id == seen.spot.booked_break { "Aired" } else { "Replacement" }
}

fn check_record(evening: Evening, tape: [Sighting]) {
  recorded = evening.traffic.airings().filter(airing => airing.spot() is not none)
  expect recorded.map(it => (it.spot(), it.cue.start, it.seconds))
    == tape.map(it => (some(it.spot), it.start, it.seconds))
  lines = records.as_run(evening).filter(line => line.outcome is not :promo)
  expect lines.map(line => (line.time, line.break_name, line.title, "{line.outcome.label}"))
    == tape.map(
      seen => (
        exact_time(seen.start),
        evening.rundown.segment_at(seen.start).as_logged().title(),
        "{seen.spot.advertiser.brand}",
        verdict(seen),
      )
    )
  expect Set.of(tape.map(seen => (seen.break_id, seen.spot.advertiser.trade))).size == tape.size
  owed = evening.traffic.waiting()
  for spot in evening.traffic.sold {
    expect owed.has(spot) != tape.any(seen => seen.spot == spot and seen.seconds == spot.length)
  }

  // An airing is owed only for a move that left its spot with no place. taking_back.tests checks
  // which of those moves it is, and reasons.tests what the report says of it.
  moves = evening.entries.flat_map(entry => entry.moves)
  for line in records.owed(evening) {
    own = moves.filter(move => move.spot.id == line.spot_id)
    expect own.last() is some(last) and last.to is none
    loss = evening.traffic.loss_of(evening.traffic.sold[line.spot_id])
    expect own.any(it => it.to is none and it.reason != :put_back and it == loss)
  }
}

// Only the news takes a break off the air before the rundown's own end for it.
fn check_endings(evening: Evening) {
  for playout in evening.traffic.aired {
    segment = evening.rundown.break_by_id(playout.plan.slot.id)
    left_at = segment.start + playout.seconds
    expect segment.start == playout.plan.slot.start and left_at <= segment.end()
    expect left_at == segment.end() or evening.rundown.bulletins.any(it => it.start == left_at)
  }
}

test "the bill and the record match a recording of the channel" (
  seed: u16,
  pauses: [Pause; 16],
  steps: [Step; 48],
) {
  set_time_limit(120s)
  var evening = Evening(seed), tape = List<Sighting>()
  for i, pause in pauses {
    watch(edit evening, edit tape, pause.wait)
    if pause.waits_for_break and evening.traffic.planned.first()?.slot.start is some(start) {
      watch(edit evening, edit tape, start - evening.now + pause.wait % 100)
    }

    for step in steps[3 * i..3 * i + 3] {
      for command in step.calls(evening, pick => picked(evening, pick)) { evening.obey(command) }
      check_bill(evening, tape)
      check_log(evening)
    }
  }

  watch(edit evening, edit tape, closing_time)
  check_bill(evening, tape)
  check_record(evening, tape)
  check_endings(evening)
}

test "the bill and the record match a recording after any two calls at the edges of a break" {
  set_time_limit(120s)

  // In game 6, a timeout begins at 373 seconds, and play restarts early at 401.
  time = each(372, 373, 374, 400, 401)
  var evening = Evening(6), tape = List<Sighting>()
  watch(edit evening, edit tape, time)
  (third, on_now) = (evening.rundown.breaks()[2].id, evening.rundown.segment_at(time).id)
  choices: List<Command> = [
    :force_overtime, :cancel_break(third), :cancel_break(on_now), :restore_break(third),
    :cut_to_news, :end_news,
  ]
  for _ in 0..2 { evening.obey(choices[each(0..6)]) }
  check_bill(evening, tape)
  check_log(evening)
  watch(edit evening, edit tape, closing_time)
  check_bill(evening, tape)
  check_record(evening, tape)
  check_endings(evening)
}
