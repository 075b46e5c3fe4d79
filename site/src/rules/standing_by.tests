// Two desks make the same calls on the same game, but only one ever stands by. Each second, that
// one is checked against the other, and against a plain reading of the rules for standby breaks.
import ./best_mix { best_mix }
import ./breaks { Break, Slot }
import ./clock { closing_time }
import ./coordinator { breaks_ahead }
import ./evening { Command, Evening }
import ./picture { picture }
import ./segments { Segment }

// The picks are the latest standby break, and the first, the middle or the last of the other breaks
// that have yet to end.
type Pick = standby | other(Place)
type Place = Int where 0 <= it <= 2

// Time passes only a few seconds at once, so that many calls fall within one stoppage.
type Wait = Int where 0 <= it <= 14
type Step = coordinator.Step<Pick, Wait> where it is not :next_break
type Start = Int where 0 <= it <= 8000

// `served` has the stoppages that have had a standby break, and `aired` counts those that began.
data Desks {
  evening: Evening,
  plain: Evening,
  is_standing_by: Bool = false,
  served: List<Int> = [],
  aired: Int = 0,
}

fn Desks.may_stand_by(self) -> Bool { @aired < 3 and not @plain.game.is_over }

// The standby break that the rules call for at this second.
fn Desks.due(self) -> Slot? {
  (now, stoppage) = (@plain.now, @plain.rundown.segment_at(@plain.now))
  if not @is_standing_by or @plain.is_in_news() { return none }
  if stoppage.kind is not :stoppage(_) or @served.has(stoppage.id) { return none }
  length = try [120, 105, 90, 75, 60].first_where(
    it => now + 10 + it <= closing_time and now + 10 + it + 10 <= stoppage.end()
  )
  Slot { id: stoppage.id, start: now + 10, length, is_standby: true }
}

fn planned_standby(evening: Evening) -> Break? {
  evening.traffic.planned.first_where(plan => plan.slot.is_standby)
}

// `listed` is how many entries there were before this second or this call.
fn Desks.check(edit self, listed: Int) {
  if not @may_stand_by() { @is_standing_by = false }
  due = @due()
  expect @evening.entries[listed..].count(it => it.source is :standby) == Int(due is not none)
  if due is some(slot) {
    expect planned_standby(@evening)?.slot == slot
    @served.push(slot.id)
    @is_standing_by = false
  }

  expect @evening.is_standing_by() == @is_standing_by and @evening.standbys_left() == 3 - @aired
  if @evening.traffic.on_air?.plan.slot.is_standby == true {
    expect picture(@plain) is :court(some(_))
  } else {
    expect picture(@evening) is :commercial(_) or picture(@evening) == picture(@plain)
  }
}

fn Desks.check_nothing_moved(self) {
  expect @evening.rundown.segments.map(it => Segment { ..it, standby: none })
    == @plain.rundown.segments
}

fn Desks.wait_one_second(edit self) {
  if @plain.is_over() { return }
  listed = @evening.entries.size
  @evening.advance(1)
  @plain.advance(1)
  if @evening.traffic.on_air is some(it) and it.plan.slot.is_standby and it.seconds == 0 {
    @aired += 1
  }

  @check(listed)
}

// `before` is the log that the standby break joined.
fn check_filling(before: Evening, after: Evening, standby: Break) {
  bumped = before.traffic.waiting().filter(spot => standby.slot.is_in_hours_of(spot))
  var model = Break.of(standby.slot, standby.spots.filter(spot => bumped.has(spot)))
  expect model.revenue() == best_mix(bumped, standby.slot.length).sum(spot => spot.price)
  var pulled = List<Int>()
  for plan in reverse before.traffic.planned {
    if after.rundown.segments.any(it => it.kind is :play(_) and it.start > plan.slot.start) {
      break
    }

    for spot in plan.spots {
      if model.add(spot) { pulled.push(spot.id) }
    }
  }

  expect model.spots.all(spot => standby.spots.has(spot))
  moves = after.entries.last()?.moves else panic("it's listed")
  expect moves.filter(it => it.reason == :pulled).map(it => it.spot.id).sorted() == pulled.sorted()
}

fn Desks.call(edit self, command: Command) {
  before = copy @evening
  @evening.obey(command)
  @check(before.entries.size)
  standby = planned_standby(@evening) else return
  if before.traffic.earlier.has(@evening.traffic.planned.map(plan => plan.slot)) { return }
  match planned_standby(before) {
    // Dropping its extra time takes out only spots that no longer fit.
    some(was) if command == :drop_time(standby.slot.id) => {
      kept = was.spots.filter(spot => standby.spots.has(spot))
      room = standby.slot.length - kept.sum(spot => spot.length)
      expect was.spots.all(spot => kept.has(spot) or spot.length > room)
    }
    some(was) => { expect was.spots.all(spot => standby.spots.has(spot)) }

    // The end of the news may have refilled the breaks before it let the standby break in.
    none if command is :end_news and @evening.entries.size == before.entries.size + 2 => {}
    none => check_filling(before, @evening, standby)
  }
}

// The plain desk never stands by, and has no standby break, so a call about one does nothing there.
fn Desks.call_both(edit self, command: Command) {
  match command {
    :stand_by => @is_standing_by = true
    :stand_down => @is_standing_by = false
    else => @plain.obey(command)
  }

  @call(command)
}

fn Desks.picked(self, pick: Pick) -> Segment? {
  others = breaks_ahead(@plain)
  match pick {
    :standby => @evening.rundown.break_by_id(try @served.last())
    :other(place) => others.get(place * (others.size - 1) / 2)
  }
}

fn Desks.take_step(edit self, step: Step) {
  if @plain.is_over() { return }
  for command in step.calls(@evening, pick => @picked(pick)) { @call_both(command) }
  match step {
    :wait(seconds) => for _ in 0..seconds { @wait_one_second() }

    // This waits for the standby break, where a toggle or a plain call goes straight on.
    :stand_by => while @is_standing_by and not @plain.is_over() { @wait_one_second() }
    else => {}
  }

  @check_nothing_moved()
}

fn desks_at(seed: Int, time: Int) -> Desks {
  var evening = Evening(seed)
  evening.advance(time)
  Desks { evening, plain: evening }
}

test "standby breaks come just when they should, and move nothing" (
  seed: u16,
  start: Start,
  steps: [Step; 100],
) {
  set_time_limit(120s)
  var desks = desks_at(seed, start)
  for step in steps { desks.take_step(step) }
  while not desks.plain.is_over() { desks.wait_one_second() }
  desks.check_nothing_moved()
}

test "standby breaks keep their rules after any four steps, in an injury with spots at risk" {
  set_time_limit(120s)
  choices: List<Step> = [
    :call(:stand_by), :wait(10), :toggle_break(:standby), :toggle_break(:other(2)),
    :toggle_news,
  ]
  var desks = desks_at(6, 1860)
  desks.take_step(:call(:stand_by))
  for _ in 0..4 { desks.take_step(choices[each(0..5)]) }
  for _ in 0..200 { desks.wait_one_second() }
  desks.check_nothing_moved()
}

test "a standby break that has its extra time keeps its rules after any three steps" {
  set_time_limit(120s)
  choices: List<Step> = [
    :toggle_time(:standby), :toggle_break(:standby), :toggle_break(:other(0)), :toggle_news,
  ]
  var desks = desks_at(6, 1860)
  desks.take_step(:call(:stand_by))
  desks.take_step(:toggle_time(:standby))
  expect planned_standby(desks.evening)?.slot.length == 150
  for _ in 0..3 { desks.take_step(choices[each(0..4)]) }
  for _ in 0..200 { desks.wait_one_second() }
  desks.check_nothing_moved()
}

test "standby breaks keep their rules after another break is canceled on the air" {
  // In game 6, these are partway through the first break and through a timeout.
  var desks = desks_at(6, each(100, 380))
  desks.take_step(:call(:stand_by))
  desks.take_step(:toggle_break(:other(0)))
  expect desks.evening.entries.last()?.headline == "You canceled the break on the air"
  desks.take_step(:stand_by)
  expect desks.served.size == 1
}

test "standby breaks keep their rules when overtime after overtime keeps the game going to ten" {
  set_time_limit(120s)
  var desks = desks_at(each(0..40), 7000)
  while not desks.plain.is_over() {
    desks.take_step(:overtime)
    if desks.plain.now > closing_time - 600 { desks.take_step(:call(:stand_by)) }
    for _ in 0..60 { desks.wait_one_second() }
  }
}
