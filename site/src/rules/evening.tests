import ./clock { exact_time }

// The pregame break is at 7:01:30, and the game has no say in it.
fn in_first_break(seconds: Int) -> Evening {
  var evening = Evening(1)
  evening.advance_to_next_break()
  evening.advance(seconds)
  evening
}

test "news and canceling both cut off the spot on the air, but only canceling saves time" {
  command = each(Command.cut_to_news, Command.cancel_break(1))
  var evening = in_first_break(5)
  evening.obey(command)
  expect evening.traffic.on_air is none
  expect evening.traffic.airings().map(it => (it.seconds, it.charge())) == [(5, 0)]
  expect evening.entries[0].moves.count(move => move.reason == :cut_off) == 1
  expect evening.rundown.overrun() == if command is :cut_to_news { 0 } else { -115 }
}

test "a break doesn't pick up again after the news" {
  var evening = in_first_break(each(0, 5))
  evening.obey(:cut_to_news)
  evening.obey(:end_news)
  evening.advance(200)
  expect evening.traffic.playouts().size == 1
  expect evening.traffic.airings().all(airing => airing.charge() == 0)
}

test "the news ends by itself after ten minutes" {
  var evening = Evening(1)
  evening.obey(:cut_to_news)
  evening.advance(599)
  expect evening.is_in_news() and evening.traffic.playouts().is_empty()
  evening.advance(1)
  expect not evening.is_in_news()
}

test "a command given twice counts once" {
  command: Command = each(:force_overtime, :cancel_break(1), :cut_to_news, :add_time(1))
  var evening = Evening(1)
  evening.obey(command)
  once = copy evening.rundown
  evening.obey(command)
  expect evening.rundown == once and evening.entries.size == 1
}

test "a break can be restored only until its time comes" {
  seconds = each(89, 90)
  var evening = Evening(1)
  evening.obey(:cancel_break(1))
  evening.advance(seconds)
  expect evening.allows(:restore_break(1)) == (seconds == 89)
}

test "a forced overtime goes in the log at once, and is played once" {
  var evening = Evening(1)
  evening.obey(:force_overtime)
  expect evening.rundown.overrun() == 750
  evening.advance(closing_time)
  expect evening.game.period >= 5
  expect evening.rundown.breaks().count(it => it.title() == "Before OT") == 1
}

test "the log closes at ten, even on a game that never ends" {
  var evening = Evening(1)
  for _ in 0..200 {
    evening.obey(:force_overtime)
    evening.advance(minute)
  }

  expect evening.now == closing_time and not evening.game.is_over
  expect evening.traffic.planned.is_empty() and not evening.allows(:cut_to_news)
}

test "a break that began under the news stays lost if the news ends that same second" {
  var evening = Evening(1)
  evening.obey(:cut_to_news)
  evening.advance(90)
  evening.obey(:end_news)
  expect evening.traffic.on_air is none
    and evening.rundown.loss(evening.rundown.segment_at(90)) == :news
}

test "when play restarts early, the break comes off the air there" {
  // In this game, a 46-second timeout begins at 7:06:13, and the teams are back after 28.
  var evening = Evening(6)
  evening.advance(373 + 27)
  expect evening.traffic.on_air?.plan.slot.length == 46
  evening.advance(1)
  expect evening.traffic.aired.last()?.seconds == 28 and evening.rundown.overrun() == 28
  expect evening.entries.last()?.headline == "Play restarts 18 seconds early"
}

test "in game 18, Nonna's at $58.89 a second runs before Chirp at $58.33" {
  var evening = Evening(18)
  evening.advance(closing_time)
  late = evening.traffic.aired.first_where(it => exact_time(it.plan.slot.start) == "9:44:12")
  close = late?.plan.spots.filter(spot => spot.price / spot.length == 58) else []
  expect close.map(spot => "{spot.label()} {spot.price}") == ["Nonna's :45 2650", "Chirp :30 1750"]
}

test "a break runs as long as the officials say, and the log says which way it changed" {
  var evening = Evening(6), trimmed = 0, stretched = 0
  while not evening.is_over() {
    (expected, known) = (evening.traffic.planned.first()?.slot, evening.entries.size)
    evening.advance(1)
    slot = expected else continue
    if slot.start != evening.now { continue }
    aired = evening.traffic.on_air?.plan.slot else panic("the break is due")
    if evening.rundown.segment_at(aired.end()).kind is not :play(_) {
      expect aired == slot
      continue
    }

    expect aired.length == evening.game.call_break(slot.length).length
    headlines = evening.entries[known..].map(entry => entry.headline)
    length = minutes_and_seconds(aired.length)
    expect headlines.has("Officials trim the break to {length}") == (aired.length < slot.length)
    expect headlines.has("Officials stretch the break to {length}") == (aired.length > slot.length)
    trimmed += Int(aired.length < slot.length)
    stretched += Int(aired.length > slot.length)
  }

  expect trimmed > 0 and stretched > 0
}

test "the final buzzer names the winner, and overtime can no longer be forced" {
  var evening = Evening(6)
  while not evening.game.is_over and not evening.is_over() { evening.advance(1) }
  expect evening.entries.last()?.headline == "Herons win, 84–82"
  expect not evening.is_over() and not evening.allows(:force_overtime)
}

// In game 6, play stops for a review at 7:10:38, and resumes at 7:13:05.
fn standing_by_from(time: Int) -> Evening {
  var evening = Evening(6)
  evening.advance(time)
  evening.obey(:stand_by)
  evening
}

fn standby_slots(evening: Evening) -> List<(Text, Int)> {
  evening.rundown.breaks()
    .filter(it => it.title() == "Standby break")
    .map(it => (exact_time(it.start), it.timing.length))
}

test "a standby break is added in the first second of a stoppage, and ends the standing by" {
  var evening = standing_by_from(0)
  evening.advance(637)
  expect evening.is_standing_by() and standby_slots(evening).is_empty()
  evening.advance(1)
  expect not evening.is_standing_by() and standby_slots(evening) == [("7:10:48", 120)]
  expect evening.entries.last()?.source == :standby and evening.standbys_left() == 3
}

test "a standby break waits for the news to end, whether by itself or by a call" {
  is_ended = each(false, true)
  var evening = standing_by_from(60)
  evening.obey(:cut_to_news)
  evening.advance(599)
  expect standby_slots(evening).is_empty()
  if is_ended { evening.obey(:end_news) } else { evening.advance(1) }
  expect standby_slots(evening) == [(if is_ended { "7:11:09" } else { "7:11:10" }, 105)]
}

test "a standby break that's left in its first second is used up, and one that never starts isn't" {
  (seconds, is_news) = (each(9, 10), each(false, true))
  var evening = standing_by_from(638)
  evening.advance(seconds)
  evening.obey(
    if is_news { :cut_to_news } else { :cancel_break(evening.rundown.segment_at(638).id) }
  )
  evening.advance(1)
  evening.obey(:end_news)
  evening.obey(:stand_by)
  evening.advance(200)
  expect evening.standbys_left() == if seconds == 9 { 3 } else { 2 }
  expect evening.is_standing_by() and standby_slots(evening).size == 1
}

test "standing by ends as the third standby break goes on the air" {
  var evening = Evening(6)
  while evening.standbys_left() > 0 {
    evening.obey(:stand_by)
    expect evening.is_standing_by()
    evening.advance(1)
  }

  expect not evening.is_standing_by() and evening.traffic.on_air?.seconds == 0
  expect not evening.allows(:stand_by) and not evening.allows(:stand_down)
  evening.advance(closing_time)
  expect standby_slots(evening).size == 3
}

test "standing by ends at the final buzzer" {
  var buzzer = Evening(6)
  while not buzzer.game.is_over { buzzer.advance(1) }
  var evening = standing_by_from(buzzer.now - 1)
  expect evening.is_standing_by()
  evening.advance(1)
  expect not evening.is_standing_by()
  expect not evening.allows(:stand_by) and not evening.allows(:stand_down)
}

test "a restored standby break gets its earlier log back, or else is filled afresh" {
  var evening = standing_by_from(638)
  (id, first) = (evening.rundown.segment_at(638).id, copy evening.traffic.planned)
  evening.obey(:cancel_break(id))
  is_changed = each(false, true)
  if is_changed { evening.obey(:cancel_break(first[first.size - 1].slot.id)) }
  evening.obey(:restore_break(id))
  reasons = evening.entries.last()?.moves.filter(it => it.to?.id == id).map(it => it.reason) else []
  expect reasons.has(if is_changed { :pulled } else { :put_back })
  expect is_changed or evening.traffic.planned == first
}

test "in game 6, the standby break at 8:59 takes $6,800 off what's at risk" {
  var evening = standing_by_from(6217), alone = Evening(6)
  evening.advance(7164 - evening.now)
  alone.advance(7164)
  expect alone.traffic.waiting().sum(it => it.price) == 24_050
  expect standby_slots(evening) == [("8:59:34", 120)]
  expect evening.traffic.waiting().sum(it => it.price) == 17_250
}

test "extra time can be added or dropped only until its break is due, even under the news" {
  (seconds, is_news) = (each(89, 90), each(false, true))
  var plain = Evening(1), longer = Evening(1)
  longer.obey(:add_time(1))
  if is_news {
    plain.obey(:cut_to_news)
    longer.obey(:cut_to_news)
  }

  plain.advance(seconds)
  longer.advance(seconds)
  expect plain.allows(:add_time(1)) == (seconds == 89 and not is_news)
  expect longer.allows(:drop_time(1)) == (seconds == 89)
  expect not plain.allows(:drop_time(1)) and not longer.allows(:add_time(1))
}

test "a canceled break keeps its extra time, which can't be changed until it's restored" {
  is_added = each(false, true)
  var evening = Evening(1)
  if is_added { evening.obey(:add_time(1)) }
  evening.obey(:cancel_break(1))
  expect not evening.allows(:add_time(1)) and not evening.allows(:drop_time(1))
  expect evening.rundown.overrun() == -120
  evening.obey(:restore_break(1))
  expect evening.traffic.planned[0].slot.length == if is_added { 150 } else { 120 }
  expect evening.allows(:drop_time(1)) == is_added and evening.allows(:add_time(1)) != is_added
}

test "only a break can be given extra time" {
  command: Command = each(:add_time(0), :add_time(3), :add_time(999), :drop_time(999))
  expect not Evening(1).allows(command)
}

test "a standby break gets extra time only if its stoppage has that to spare, and moves nothing" {
  // The review has 7 seconds to spare, and the injury at 1860 seconds has over 30.
  expect not standing_by_from(638)
    .allows(:add_time(standing_by_from(638).rundown.segment_at(638).id))
  var evening = standing_by_from(1860)
  before = copy evening.traffic.planned
  evening.obey(:add_time(before[0].slot.id))
  expect standby_slots(evening) == [("7:31:10", 150)]
  expect evening.traffic.planned[1..].map(it => it.slot) == before[1..].map(it => it.slot)
  expect before[0].spots.all(spot => evening.traffic.planned[0].spots.has(spot))
  evening.obey(:drop_time(before[0].slot.id))
  expect evening.traffic.planned == before
}

test "a standby break gets no extra time that would take it out of the hours of one of its spots" {
  // In game 45, a standby break that's called at 3440 seconds ends at 7:59:30.
  time = each(3440, 3441)
  var evening = Evening(45)
  evening.advance(time)
  evening.obey(:stand_by)
  plan = evening.traffic.planned[0]
  expect plan.slot.is_standby and plan.spots.any(spot => spot.hours.label() == "7:00–8:00")
  expect evening.rundown.has_room_for_extra_time(plan.slot.id)
  expect evening.allows(:add_time(plan.slot.id)) == (time == 3440)
}
