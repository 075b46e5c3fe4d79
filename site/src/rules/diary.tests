import ./accounts { Accounts }
import ./coordinator { breaks_ahead }
import ./picture { picture }

// The picks are the four nearest breaks. The waits are long, so that a few steps cover an evening.
type Pick = Int where 0 <= it <= 3
type Wait = Int where 0 <= it <= 1500
type Step = coordinator.Step<Pick, Wait>

fn take_step(edit evening: Evening, step: Step) {
  match step {
    :wait(seconds) => evening.advance(seconds)
    :next_break => evening.advance_to_next_break()
    else => for command in step.calls(evening, pick => breaks_ahead(evening).get(pick)) {
      evening.obey(command)
    }
  }
}

fn reloaded(evening: Evening) -> Evening {
  replay(Diary.of(evening).encode()) else panic("its own diary can be read")
}

fn check_same(one: Evening, other: Evening) {
  expect (one.seed, one.now, one.rundown) == (other.seed, other.now, other.rundown)
  expect one.traffic == other.traffic and one.entries == other.entries
  expect one.is_standing_by() == other.is_standing_by()
  expect picture(one) == picture(other) and one.game.last_basket == other.game.last_basket
}

test "reloading an evening changes nothing, then or later" (seed: u16, turns: [[Step; 12]; 2]) {
  set_time_limit(120s)
  var steady = Evening(seed), shaken = Evening(seed)
  for steps in turns {
    for step in steps {
      take_step(edit steady, step)
      take_step(edit shaken, step)
      check_same(steady, shaken)
    }

    shaken = reloaded(shaken)
    check_same(steady, shaken)
  }

  steady.advance(closing_time)
  shaken.advance(closing_time)
  check_same(steady, shaken)
  check_same(steady, reloaded(shaken))
}

test "a reload changes nothing after two calls in one second, at the edges of a break" {
  set_time_limit(120s)

  // In game 6, a timeout begins at 373 seconds, and play restarts early at 401.
  var steady = Evening(6)
  steady.advance(each(0, 372, 373, 400, 401))
  choices: List<Step> = [:overtime, :toggle_news, :toggle_break(0), :toggle_break(1)]
  for _ in 0..2 { take_step(edit steady, choices[each(0..4)]) }
  var shaken = reloaded(steady)
  check_same(steady, shaken)
  steady.advance(600)
  shaken.advance(600)
  check_same(steady, shaken)
}

test "a reload changes nothing after three calls in one second, at the edges of a standby break" {
  set_time_limit(120s)

  // In game 6, play stops for a review at 638 seconds.
  var steady = Evening(6)
  steady.obey(:stand_by)
  steady.advance(each(637, 638, 647, 648))
  choices: List<Step> = [:toggle_standing, :toggle_news, :toggle_break(0)]
  for _ in 0..3 { take_step(edit steady, choices[each(0..3)]) }
  var shaken = reloaded(steady)
  check_same(steady, shaken)
  steady.advance(1200)
  shaken.advance(1200)
  check_same(steady, shaken)
}

// If this fails, the change would rewrite the bill of an evening that someone has kept.
test "a diary that's already kept still gives the same bill" {
  text = `{"seed":6,"now":10800,"calls":[{"time":130,"command":"cut_to_news"},`
    + `{"time":140,"command":"end_news"},{"time":140,"command":{"cancel_break":6}},`
    + `{"time":150,"command":{"restore_break":6}},{"time":900,"command":"force_overtime"}]}`
  evening = replay(text) else panic("it can be read")
  accounts = Accounts.of(evening.traffic)
  expect accounts.billed.count == 73 and accounts.billed.dollars == 243_150
  expect accounts.recovered.count == 40 and accounts.recovered.dollars == 118_050
  expect Diary.of(evening).encode() == text
}

test "a diary that no evening could have left isn't read" {
  text = each(
    "",
    "nonsense",
    `{}`,
    `{"seed":6,"now":90}`,
    `{"seed":6,"now":-1,"calls":[]}`,
    `{"seed":6,"now":10801,"calls":[]}`,
    `{"seed":6,"now":90,"calls":[{"time":0,"command":"dance"}]}`,
    `{"seed":6,"now":90,"calls":[{"time":91,"command":"cut_to_news"}]}`,
    `{"seed":6,"now":90,"calls":[{"time":0,"command":"end_news"}]}`,
    `{"seed":6,"now":90,"calls":[{"time":0,"command":{"cancel_break":999}}]}`,
    `{"seed":6,"now":90,"calls":[{"time":0,"command":{"drop_time":1}}]}`,
    `{"seed":6,"now":90,"calls":[{"time":90,"command":{"add_time":1}}]}`,
    `{"seed":6,"now":9,"calls":[{"time":5,"command":"cut_to_news"},{"time":4,"command":"end_news"}]}`,
  )
  expect replay(text) is none
}

test "a game opens whatever its number" (seed: Int) { expect reloaded(Evening(seed)).seed == seed }

test "extra time is kept, and so is the call that dropped it" {
  text = `{"seed":6,"now":60,"calls":[{"time":0,"command":{"add_time":1}},`
    + `{"time":0,"command":{"add_time":4}},{"time":50,"command":{"drop_time":1}}]}`
  evening = replay(text) else panic("it can be read")
  expect evening.traffic.planned[..2].map(plan => plan.slot.length) == [120, 150]
  expect Diary.of(evening).encode() == text
}
