// A coordinator lengthens breaks among other calls, and keeps a note of which. After each step,
// every break is checked against that note and a plain reading of the rules for extra time.
import ./clock { closing_time }
import ./coordinator { breaks_ahead, near_or_late }
import ./evening { Command, Evening }
import ./segments { Segment }

// The picks are the two nearest breaks, and the two last that start by about 10:00.
type Pick = Int where 0 <= it <= 3
type Wait = Int where 0 <= it <= 600
type Step = coordinator.Step<Pick, Wait>
type Start = Int where 0 <= it < closing_time

// `first_lengths` has each break's length when it was first seen.
data Desk { evening: Evening, first_lengths: Map<Int, Int> = Map(), lengthened: Set<Int> = Set() }

fn breaks_to_come(evening: Evening) -> List<Segment> {
  evening.rundown.breaks().filter(it => it.start > evening.now)
}

fn Desk.may_add(self, id: Int) -> Bool {
  plan = @evening.traffic.planned.first_where(it => it.slot.id == id) else return false
  end = plan.slot.start + plan.slot.length + 30
  if @lengthened.has(id) or end > closing_time { return false }
  not plan.slot.is_standby
    or (end + 10 <= @evening.rundown.segment_at(@evening.now).end()
      and plan.spots.all(spot => spot.hours.has(end - 1)))
}

fn Desk.may_drop(self, id: Int) -> Bool {
  @lengthened.has(id)
    and breaks_to_come(@evening).any(it => it.id == id and not it.timing.is_canceled)
}

fn Desk.check(edit self) {
  if @evening.is_over() { return }
  for segment in breaks_to_come(@evening) {
    first = copy @first_lengths.get_or_insert(segment.id, segment.timing.length)
    expect segment.timing.length == first + (if @lengthened.has(segment.id) { 30 } else { 0 })
  }

  for segment in @evening.rundown.segments {
    expect @evening.allows(:add_time(segment.id)) == @may_add(segment.id)
    expect @evening.allows(:drop_time(segment.id)) == @may_drop(segment.id)
  }
}

// What follows the break slides by `seconds`, unless it's a standby break, and nothing else does.
fn check_slide(before: Evening, after: Evening, id: Int, seconds: Int) {
  var slip = 0
  for i, was in before.rundown.segments {
    expect after.rundown.segments[i].start == was.start + slip
    if was.id == id and was.is_break() { slip = seconds }
  }
}

fn Desk.add(edit self, id: Int) {
  (before, is_allowed) = (copy @evening, @may_add(id))
  @evening.obey(:add_time(id))
  check_slide(before, @evening, id, if is_allowed { 30 } else { 0 })
  if not is_allowed { return }
  _ = @lengthened.add(id)
  var undone = copy @evening
  undone.obey(:drop_time(id))
  expect undone.rundown == before.rundown and undone.traffic.planned == before.traffic.planned
  expect undone.traffic.on_air == before.traffic.on_air
  expect undone.traffic.waiting().map(spot => (spot, undone.traffic.loss_of(spot)))
    == before.traffic.waiting().map(spot => (spot, before.traffic.loss_of(spot)))
}

fn Desk.drop(edit self, id: Int) {
  (before, is_allowed) = (copy @evening, @may_drop(id))
  @evening.obey(:drop_time(id))
  check_slide(before, @evening, id, if is_allowed { -30 } else { 0 })
  if is_allowed { _ = @lengthened.swap_remove(id) }
}

fn Desk.call(edit self, command: Command) {
  match command {
    :add_time(id) => @add(id)
    :drop_time(id) => @drop(id)
    else => @evening.obey(command)
  }
}

fn Desk.take_step(edit self, step: Step) {
  for command in step.calls(@evening, pick => near_or_late(@evening, pick, 2)) { @call(command) }
  match step {
    :wait(seconds) => @evening.advance(seconds)
    :next_break => @evening.advance_to_next_break()

    // This waits for the standby break, which is then the nearest to pick.
    :stand_by => while @evening.is_standing_by() and not @evening.is_over() { @evening.advance(1) }
    else => {}
  }
}

fn desk_at(seed: Int, time: Int) -> Desk {
  var desk = Desk { evening: Evening(seed) }
  desk.evening.advance(time)
  desk.check()
  desk
}

fn Desk.check_steps(edit self, steps: [Step]) {
  for step in steps {
    if @evening.is_over() { return }
    @take_step(step)
    @check()
  }
}

test "a break has 30 extra seconds just when it should, and never more" (
  seed: u16,
  start: Start,
  steps: [Step; 50],
) {
  set_time_limit(120s)
  var desk = desk_at(seed, start)
  desk.check_steps(steps)
}

test "a break's extra time is right after any four steps on that break, standby or not" {
  set_time_limit(120s)

  // In game 6, play is stopped for an injury at 1860 seconds.
  var desk = desk_at(6, 1860)
  if each(false, true) { desk.check_steps([:stand_by]) }
  id = breaks_ahead(desk.evening).first()?.id else panic("there are breaks to come")
  choices: List<Step> = [
    :call(:add_time(id)),
    :call(:drop_time(id)),
    :toggle_break(0),
    :toggle_news,
  ]
  for _ in 0..4 { desk.check_steps([choices[each(0..4)]]) }
}
