import ./breaks { Slot }
import ./samples { spot }

// This break is a 30 for $1,000, a 15 for $600 and a 15-second promo.
fn played_for(seconds: Int) -> Playout {
  sold = [spot(1, :bison), spot(2, :fizzo, length: 15, price: 600)]
  var playout = Playout(Break.of(Slot { id: 1, start: 100, length: 60 }, sold))
  for _ in 0..seconds { playout.run_one_second() }
  playout
}

test "a spot is billed only after its last second, wherever the break stops" {
  seconds = each(0..=61)
  expected = if seconds < 30 { 0 } else if seconds < 45 { 1000 } else { 1600 }
  expect played_for(seconds).airings().sum(airing => airing.charge()) == expected
}

test "a spot that's cut off is recorded, and still needs an airing" {
  playout = played_for(44)
  expect playout.airings().map(it => (it.cue.start, it.seconds)) == [(100, 30), (130, 14)]
  expect playout.unfinished_spots().map(it => it.id) == [2]
}

test "a spot that never began isn't recorded" {
  expect played_for(0).airings().is_empty()
  expect played_for(30).airings().size == 1
}

test "each cue takes over as the one before it ends" {
  expect played_for(29).current_cue()?.start == 100
  expect played_for(30).current_cue()?.start == 130
  expect played_for(60).current_cue() is none
}
