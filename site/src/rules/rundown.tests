import ./clock { exact_time, nine_pm }

fn starts(rundown: Rundown) -> List<Text> {
  rundown.slots_after(0)[..3].map(slot => exact_time(slot.start))
}

test "as printed, the game ends at nine and the evening at ten" {
  rundown = Rundown.as_printed()
  expect rundown.segment_at(nine_pm - 1).title() == "Q4"
    and rundown.segment_at(nine_pm).title() == "The Last Word"
  expect rundown.overrun() == 0 and rundown.slots_after(0).size == 19
  expect starts(rundown) == ["7:01:30", "7:11:40", "7:20:20"]
}

test "a stoppage slides only what comes after it" {
  var rundown = Rundown.as_printed()
  rundown.interrupt(400, Part { kind: :stoppage(:review), length: 95 })
  expect starts(rundown) == ["7:01:30", "7:13:15", "7:21:55"]
  expect [399, 400, 494, 495].map(time => rundown.segment_at(time).title())
    == ["Q1", "Replay review", "Replay review", "Q1"]
  expect rundown.overrun() == 95
}

test "canceling a break pulls the rest up, and restoring it puts them back" {
  var rundown = Rundown.as_printed()
  id = rundown.breaks()[1].id
  rundown.change_break(id, :cancel)
  expect starts(rundown) == ["7:01:30", "7:18:20", "7:27:00"] and rundown.overrun() == -120
  expect rundown.segment_at(closing_time - 1).title() == "Plays of the Week"
  rundown.change_break(id, :restore)
  expect rundown == Rundown.as_printed()
}

test "a break is lost as soon as it would end after ten" {
  delay = each(240, 241)
  var rundown = Rundown.as_printed()
  rundown.interrupt(400, Part { kind: :stoppage(:injury), length: delay })
  expect rundown.slots_after(0).size == if delay == 240 { 19 } else { 18 }
}

test "overtime goes between the game and the postgame show" {
  var rundown = Rundown.as_printed()
  rundown.add_overtime(5)
  expect rundown.segment_at(nine_pm).title() == "Before OT" and rundown.overrun() == 750
}

test "news wipes out the breaks that start under it, and moves nothing" {
  var rundown = Rundown.as_printed()
  rundown.add_bulletin(Span { start: 60, end: 701 })
  expect starts(rundown)[0] == "7:20:20" and rundown.overrun() == 0
  rundown.end_bulletin(700)
  expect starts(rundown)[0] == "7:11:40"
}

// Play stops for a review at 400 seconds.
fn with_review(length: Int) -> Rundown {
  var rundown = Rundown.as_printed()
  rundown.interrupt(400, Part { kind: :stoppage(:review), length })
  rundown
}

test "a standby break is whole quarters of a minute, with ten seconds clear on each side" {
  lengths = [79, 80, 94, 95, 139, 140, 260].map(it => with_review(it).room_for_standby(400))
  expect lengths == [none, some(60), some(60), some(75), some(105), some(120), some(120)]
  expect [399, 400, 520, 521, 600].map(now => with_review(200).room_for_standby(now))
    == [none, some(120), some(60), none, none]
}

test "a standby break ends by ten" {
  rundown = with_review(20_000)
  expect [130, 129, 70, 69, 0].map(left => rundown.room_for_standby(closing_time - left))
    == [some(120), some(105), some(60), none, none]
}

test "there's no standby break in a timeout, under the news, or twice in a stoppage" {
  var timeout = Rundown.as_printed(), rundown = with_review(260)
  timeout.interrupt(400, schedule.commercials("Timeout", 200))
  expect timeout.room_for_standby(400) is none
  rundown.add_bulletin(Span { start: 300, end: 410 })
  expect rundown.room_for_standby(409) is none and rundown.room_for_standby(410) == 120
  rundown.add_standby(410, 120)
  rundown.change_break(rundown.segment_at(410).id, each(Change.restore, Change.cancel))
  expect every now in 410..660 { rundown.room_for_standby(now) is none }
}

test "adding, canceling or cutting short a standby break moves nothing else" {
  without = with_review(200)
  var rundown = copy without
  rundown.add_standby(400, 120)
  slot = Slot { id: rundown.segment_at(400).id, start: 410, length: 120, is_standby: true }
  expect rundown.slots_after(400) == [slot] + without.slots_after(400)
  expect [409, 410, 529, 530].map(time => rundown.is_showing(slot, time))
    == [false, true, true, false]
  if each(false, true) { rundown.change_break(slot.id, :cancel) } else { rundown.cut_short(450) }
  expect not rundown.is_showing(slot, 450) and rundown.slots_after(450) == without.slots_after(450)
  expect rundown.segments.map(it => Segment { ..it, standby: none }) == without.segments
}

test "a standby break that began under the news stays lost" {
  var rundown = with_review(200)
  rundown.add_standby(400, 120)
  rundown.add_bulletin(Span { start: 405, end: 1005 })
  rundown.note_missed_break(410)
  rundown.end_bulletin(410)
  expect rundown.loss(rundown.break_by_id(rundown.segment_at(410).id)) == :news
}

test "extra time slides only what comes after the break, and dropping it slides that back" {
  var rundown = Rundown.as_printed()
  id = rundown.breaks()[1].id
  rundown.change_break(id, :add_time)
  expect starts(rundown) == ["7:01:30", "7:11:40", "7:20:50"] and rundown.overrun() == 30
  expect rundown.break_by_id(id).timing.length == 150 and not rundown.has_room_for_extra_time(id)
  rundown.change_break(id, :drop_time)
  expect rundown == Rundown.as_printed() and rundown.has_room_for_extra_time(id)
}

test "a break has room for extra time only if it would still end by ten" {
  id = Rundown.as_printed().breaks()[18].id
  expect [210, 211].map(delay => with_review(delay).has_room_for_extra_time(id)) == [true, false]
}

test "a standby break's extra time comes out of its stoppage, and leaves ten seconds clear" {
  length = each(169, 170)
  var rundown = with_review(length)
  rundown.add_standby(400, 120)
  id = rundown.segment_at(400).id
  expect rundown.has_room_for_extra_time(id) == (length == 170)
  if length == 169 { return }
  rundown.change_break(id, :add_time)
  expect rundown.slots_after(400)
    == [Slot { id, start: 410, length: 150, is_standby: true }] + with_review(170).slots_after(400)
}

test "a standby break's extra time may not run past ten" {
  left = each(159, 160)
  var rundown = with_review(20_000)
  rundown.add_standby(closing_time - left, 120)
  expect rundown.has_room_for_extra_time(rundown.segment_at(400).id) == (left == 160)
}
