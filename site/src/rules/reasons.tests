// An advertiser is read a reason, and checks it against the records. These tests do the same. They
// follow each spot through an evening's list of changes, to learn which break each move was from.
import ./clock { closing_time }
import ./coordinator { near_or_late }
import ./evening { Evening }
import ./records

// A move, and the id of the break that the spot had been in.
data Traced { move: Move, left: Int? }

// Returns the moves of each change.
fn trace_changes(evening: Evening) -> List<List<Traced>> {
  var places = Map<Int, Int?>(), changes = List<List<Traced>>()
  for plan in Evening(evening.seed).traffic.planned {
    for spot in plan.spots { places[spot.id] = plan.slot.id }
  }

  for entry in evening.entries {
    changes.push(entry.moves.map(move => Traced { move, left: places[move.spot.id] }))
    for move in entry.moves { places[move.spot.id] = move.to?.id }
  }

  // No move went unlisted, or the spots would have ended up elsewhere.
  for playout in evening.traffic.aired {
    expect playout.plan.spots.all(
      spot => playout.unfinished_spots().has(spot) or places[spot.id] == playout.plan.slot.id
    )
  }

  expect evening.traffic.waiting().all(spot => places[spot.id] is none)
  changes
}

// What the report should say of a spot that's owed for this move.
fn true_reason_owed(evening: Evening, loss: Traced) -> Text {
  (given, hours) = (loss.move.reason.label, loss.move.spot.hours)
  aired = evening.traffic.aired.first_where(it => it.plan.slot.id == loss.left) else return given
  slot = aired.plan.slot
  is_contradicted = match given {
    "Its break was canceled" | "Its break was lost to news" | "Its break ran past 10:00" => true
    "Slid out of its hours" => hours.has(slot.start) and hours.has(slot.start + slot.length - 1)
    else => false
  }

  if is_contradicted { "Its break came back without it" } else { given }
}

// taking_back.tests checks which of its moves a spot is owed for.
fn check_owed(evening: Evening, changes: [List<Traced>]) {
  traced = changes.flat_map(change => change)
  for line in records.owed(evening) {
    move = evening.traffic.loss_of(evening.traffic.sold[line.spot_id])
    loss = traced.first_where(it => it.move == move) else panic("that move is in the list")
    expect line.reason == true_reason_owed(evening, loss)
  }
}

// What a spot that had no room should say, as it joins this break.
fn true_reason_placed(change: [Traced], break_id: Int?) -> Text {
  put_out =
    change.filter(it => it.left == break_id and it.move.to is none).map(it => it.move.reason.label)
  if put_out.has("Outbid for its place") or put_out.has("Lost its place in a reshuffle") {
    "Took another spot's place"
  } else {
    "Room opened up"
  }
}

// What a spot should say if it left a break that had nothing wrong with it.
fn true_reason_left(change: [Traced], traced: Traced) -> Text {
  joined = change.filter(it => it.move.to?.id == traced.left).map(it => it.move.spot)
  if traced.move.to is none {
    if joined.sum(it => it.price) > traced.move.spot.price { return "Outbid for its place" }
  } else if joined.size > 0 {
    return "Made way for another spot"
  }

  "Lost its place in a reshuffle"
}

const knock_on_reasons: List<Text> = [
  "Outbid for its place",
  "Made way for another spot",
  "Lost its place in a reshuffle",
]

fn check_change(change: [Traced]) {
  for traced in change {
    reason = traced.move.reason.label
    if traced.left is none {
      expect reason == true_reason_placed(change, traced.move.to?.id)
    }

    if knock_on_reasons.has(reason) { expect reason == true_reason_left(change, traced) }
  }

  // Reshuffled or not, those that have no room are listed ahead of those that have a new place.
  have_places = change
    .filter(it => knock_on_reasons.has(it.move.reason.label))
    .map(it => it.move.to is not none)
  expect have_places == have_places.sorted()
}

fn check_evening(take evening: Evening) {
  evening.advance(closing_time)
  changes = trace_changes(evening)
  for change in changes { check_change(change) }
  check_owed(evening, changes)
}

// The picks are the three nearest breaks, and the two last that start by about 10:00.
type Pick = Int where 0 <= it <= 4
type Wait = Int where 0 <= it <= 900
type Step = coordinator.Step<Pick, Wait>
type Start = Int where 0 <= it < closing_time

fn take_step(edit evening: Evening, step: Step) {
  match step {
    :wait(seconds) => evening.advance(seconds)
    :next_break => evening.advance_to_next_break()
    else => for command in step.calls(evening, pick => near_or_late(evening, pick, 3)) {
      evening.obey(command)
    }
  }
}

test "every reason is true, whatever the calls" (seed: u16, start: Start, steps: [Step; 50]) {
  set_time_limit(120s)
  var evening = Evening(seed)
  evening.advance(start)
  for step in steps { take_step(edit evening, step) }
  check_evening(evening)
}

test "every reason is true after any two steps on a standby break" {
  set_time_limit(120s)

  // In game 6, play is stopped for an injury at 1860 seconds.
  var evening = Evening(6)
  evening.advance(1860)
  take_step(edit evening, :stand_by)
  choices: List<Step> = [:toggle_time(0), :toggle_break(0), :toggle_news]
  for _ in 0..2 { take_step(edit evening, choices[each(0..3)]) }
  check_evening(evening)
}

test "every reason is true in the first 60 games, left alone" {
  set_time_limit(120s)
  check_evening(Evening(each(6..66)))
}

test "a reshuffled spot keeps its turn among those that made way" {
  var evening = Evening(4)
  evening.advance(4388)
  moves = evening.entries.last()?.moves else panic("play has just restarted")
  expect moves[2..6].map(move => "{move.spot.label()} {move.reason.label}") == [
    "Tern Air :20 Its break ended early",
    "Brolly :20 Lost its place in a reshuffle",
    "Doze :15 Made way for another spot",
    "Stride :15 Returned to its booked break",
  ]
}
