import ./clock { exact_time, nine_pm }

fn starts(rundown: Rundown) -> List<Text> {
  rundown.slots_after(0)[..3].map(slot => exact_time(slot.start))
}

test "as printed, the game ends at nine and the evening at ten" {
  rundown = Rundown.as_printed()
  expect rundown.at(nine_pm - 1).title() == "Q4" and rundown.at(nine_pm).title() == "The Last Word"
  expect rundown.overrun() == 0 and rundown.slots_after(0).size == 19
  expect starts(rundown) == ["7:01:30", "7:11:40", "7:20:20"]
}

test "a stoppage slides only what comes after it" {
  var rundown = Rundown.as_printed()
  rundown.interrupt(400, Part { kind: :stoppage(:review), length: 95 })
  expect starts(rundown) == ["7:01:30", "7:13:15", "7:21:55"]
  expect [399, 400, 494, 495].map(time => rundown.at(time).title())
    == ["Q1", "Replay review", "Replay review", "Q1"]
  expect rundown.overrun() == 95
}

test "canceling a break pulls the rest up, and restoring it puts them back" {
  var rundown = Rundown.as_printed()
  id = rundown.breaks()[1].id
  rundown.set_canceled(id, true)
  expect starts(rundown) == ["7:01:30", "7:18:20", "7:27:00"] and rundown.overrun() == -120
  expect rundown.at(closing_time - 1).title() == "Plays of the Week"
  rundown.set_canceled(id, false)
  expect rundown == Rundown.as_printed()
}

test "a break is lost as soon as it would end after ten" {
  delay = each(240, 241)
  var rundown = Rundown.as_printed()
  rundown.interrupt(400, Part { kind: :stoppage(:injury), length: delay })
  expect rundown.slots_after(0).size == if delay == 240 { 19 } else { 18 }
}

test "overtime goes between the game and the postgame show" {
  var rundown = Rundown.as_printed()
  rundown.add_overtime(5)
  expect rundown.at(nine_pm).title() == "Before OT" and rundown.overrun() == 750
}

test "news wipes out the breaks that start under it, and moves nothing" {
  var rundown = Rundown.as_printed()
  rundown.add_bulletin(Span { start: 60, end: 701 })
  expect starts(rundown)[0] == "7:20:20" and rundown.overrun() == 0
  rundown.end_bulletin(700)
  expect starts(rundown)[0] == "7:11:40"
}
