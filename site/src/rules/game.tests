fn play_to_buzzer(edit game: Game) -> Whistle {
  loop {
    whistle = game.play_one_second() else continue
    if whistle is :tied | :final { return whistle }
  }
}

test "regulation lasts eighty minutes, ends close, and goes on only if it's tied" (seed: u16) {
  var game = Game(seed)
  whistle = play_to_buzzer(edit game)
  expect game.seconds_played == 4800 and game.period == 4 and game.clock() == 0
  expect game.lead(game.leader()) <= 3
  expect (whistle is :tied) == (game.home_score == game.away_score)
  expect game.is_over == (whistle is :final)
}

test "a forced tie holds for one buzzer, and can be forced again" (seed: u16) {
  var game = Game(seed)
  for period in 4..=6 {
    game.force_tie()
    expect play_to_buzzer(edit game) == :tied
    expect game.period == period and game.home_score == game.away_score
    expect game.is_overtime_coming()
    _ = game.play_one_second()
    expect not game.is_overtime_coming() and game.clock() == 300
  }
}

test "the officials shorten, stretch and cut into breaks" {
  calls = List.filled_by(50, seed => Game(seed).call_break(120))
  expect calls.any(it => it.length < 120) and calls.any(it => it.length > 120)
  expect calls.any(it => it.seconds_early > 0) and calls.has(BreakCall { length: 120 })
  expect calls.all(it => it.seconds_early < it.length)
}
