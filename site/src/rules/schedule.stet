// The evening as it was printed that morning, for a game that ends at 9:00 sharp.
import ./clock { closing_time }
import ./segments { Part, Show, period_name, quarters }

// A period takes twice as long to play as its clock says.
pub const seconds_per_game_second = 2

pub fn period_length(period: Int) -> Int {
  seconds_per_game_second * (if period <= quarters { 600 } else { 300 })
}

fn show(name: Show, length: Int) -> Part { Part { kind: :show(name), length } }

pub fn commercials(name: Str, length: Int) -> Part { Part { kind: :commercials(name), length } }

fn quarter(period: Int) -> List<Part> {
  play = Part { kind: :play(period), length: period_length(period) / 3 }
  name = period_name(period)
  [
    play,
    commercials("{name} first break", 120),
    play,
    commercials("{name} second break", 120),
    play,
  ]
}

pub fn overtime(period: Int) -> List<Part> {
  claim every part in result { part.kind is not :stoppage(_) }

  play = Part { kind: :play(period), length: period_length(period) / 2 }
  name = period_name(period)
  [commercials("Before {name}", 90), play, commercials("{name} break", 60), play]
}

fn half(first_quarter: Int) -> List<Part> {
  var parts = quarter(first_quarter)
  parts.push(commercials("End of {period_name(first_quarter)}", 150))
  parts + quarter(first_quarter + 1)
}

pub fn printed() -> List<Part> {
  claim every part in result { part.kind is not :stoppage(_) }

  var parts: List<Part> = [show(:pregame, 90), commercials("Pregame", 120), show(:pregame, 90)]
  parts.extend(half(1))
  parts.extend([
    commercials("Into halftime", 180), show(:halftime, 480), commercials("Out of halftime", 180),
  ])
  parts.extend(half(3))
  parts.extend([
    show(:postgame, 120), commercials("Final buzzer", 150),
    show(:postgame, 480), commercials("Locker room", 150),
    show(:postgame, 480), commercials("Press room", 150),
    show(:postgame, 270),
    show(:legends, 300), commercials("Legends, part 1", 150),
    show(:legends, 420), commercials("Legends, part 2", 150),
    show(:legends, 390), commercials("Legends, part 3", 150),
    show(:legends, 240),
  ])

  // This starts at closing time, so it only airs if the evening runs early.
  parts.push(show(:highlights, closing_time))
  parts
}
