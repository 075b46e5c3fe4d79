// A coordinator lengthens breaks among other calls, and keeps a note of which. After each step,
// every break is checked against that note and a plain reading of the rules for extra time.
import ./clock { closing_time }
import ./evening { Command, Evening }
import ./segments { Segment }

type Wait = Int where 0 <= it <= 600
type Start = Int where 0 <= it < closing_time

// These are picked from the two nearest breaks and the two last that start by about 10:00.
type Pick = Int where 0 <= it <= 3

type Step =
  | add(Pick)
  | drop(Pick)
  | toggle_break(Pick)
  | toggle_news
  | overtime
  | stand_by_for_stoppage
  | wait(Wait)
  | next_break

// `first_lengths` has each break's length when it was first seen.
data Desk { evening: Evening, first_lengths: Map<Int, Int> = Map(), lengthened: Set<Int> = Set() }

fn breaks_to_come(evening: Evening) -> List<Segment> {
  evening.rundown.breaks().filter(it => it.start > evening.now)
}

fn Desk.may_add(self, id: Int) -> Bool {
  plan = @evening.traffic.planned.first_where(it => it.slot.id == id) else return false
  end = plan.slot.start + plan.slot.length + 30
  if @lengthened.has(id) or end > closing_time { return false }
  not plan.slot.is_standby
    or (end + 10 <= @evening.rundown.at(@evening.now).end()
      and plan.spots.all(spot => spot.hours.has(end - 1)))
}

fn Desk.may_drop(self, id: Int) -> Bool {
  @lengthened.has(id) and breaks_to_come(@evening).any(it => it.id == id and not it.is_canceled)
}

fn Desk.check(edit self) {
  if @evening.is_over() { return }
  for segment in breaks_to_come(@evening) {
    first = copy @first_lengths.get_or_insert(segment.id, segment.length)
    expect segment.length == first + (if @lengthened.has(segment.id) { 30 } else { 0 })
  }

  for segment in @evening.rundown.segments {
    expect @evening.allows(:add_time(segment.id)) == @may_add(segment.id)
    expect @evening.allows(:drop_time(segment.id)) == @may_drop(segment.id)
  }
}

// What follows the break slides by `seconds`, unless it's a standby break, and nothing else does.
fn check_slide(before: Evening, after: Evening, id: Int, seconds: Int) {
  var slip = 0
  for i, was in before.rundown.segments {
    expect after.rundown.segments[i].start == was.start + slip
    if was.id == id and was.is_break() { slip = seconds }
  }
}

fn Desk.add(edit self, id: Int) {
  (before, is_allowed) = (copy @evening, @may_add(id))
  @evening.obey(:add_time(id))
  check_slide(before, @evening, id, if is_allowed { 30 } else { 0 })
  if not is_allowed { return }
  _ = @lengthened.add(id)
  var undone = copy @evening
  undone.obey(:drop_time(id))
  expect undone.rundown == before.rundown and undone.traffic.planned == before.traffic.planned
  expect undone.traffic.on_air == before.traffic.on_air
  expect undone.traffic.waiting().map(spot => (spot, undone.reasons.loss_of(spot)))
    == before.traffic.waiting().map(spot => (spot, before.reasons.loss_of(spot)))
}

fn Desk.drop(edit self, id: Int) {
  (before, is_allowed) = (copy @evening, @may_drop(id))
  @evening.obey(:drop_time(id))
  check_slide(before, @evening, id, if is_allowed { -30 } else { 0 })
  if is_allowed { _ = @lengthened.swap_remove(id) }
}

fn Desk.picked(self, pick: Pick) -> Int? {
  ahead = @evening.rundown.breaks()
    .filter(it => it.end() > @evening.now and it.start < closing_time + 300)
  ahead.get(if pick < 2 { pick } else { ahead.size + 1 - pick })?.id
}

fn Desk.take_step(edit self, step: Step) {
  match step {
    :add(pick) => @add(@picked(pick) else return)
    :drop(pick) => @drop(@picked(pick) else return)
    :toggle_break(pick) => {
      id = @picked(pick) else return
      is_canceled = @evening.rundown.segment(id).is_canceled
      @evening.obey(if is_canceled { :restore_break(id) } else { :cancel_break(id) })
    }
    :toggle_news => @evening.obey(if @evening.is_in_news() { :end_news } else { :cut_to_news })
    :overtime => @evening.obey(:force_overtime)
    :stand_by_for_stoppage => {
      @evening.obey(:stand_by)
      while @evening.is_standing_by() and not @evening.is_over() { @evening.advance(1) }
    }
    :wait(seconds) => @evening.advance(seconds)
    :next_break => @evening.advance_to_next_break()
  }
}

fn check_steps(seed: Int, start: Int, steps: [Step]) {
  var desk = Desk { evening: Evening(seed) }
  desk.evening.advance(start)
  desk.check()
  for step in steps {
    if desk.evening.is_over() { return }
    desk.take_step(step)
    desk.check()
  }
}

test "a break has 30 extra seconds just when it should, and never more" (
  seed: u16,
  start: Start,
  steps: [Step; 30],
) {
  set_time_limit(120s)
  check_steps(seed, start, steps)
}

test "a break's extra time is right after any four steps on that break, standby or not" {
  set_time_limit(120s)

  // In game 6, play is stopped for an injury at 1860 seconds.
  var steps: List<Step> = [each(Step.wait(0), Step.stand_by_for_stoppage)]
  choices: List<Step> = [:add(0), :drop(0), :toggle_break(0), :toggle_news]
  for _ in 0..4 { steps.push(choices[each(0..4)]) }
  check_steps(6, 1860, steps)
}
