import ./spot_history { standing }

// In game 6, the first break opens with Doze :30 for $4,250, and then Lagoon :45 for $4,050. This
// cuts to the news with one second of Lagoon to go, and stays there all night.
fn all_news() -> Evening {
  var evening = Evening(6)
  evening.advance(90 + 30 + 44)
  while not evening.is_over() {
    evening.obey(:end_news)
    evening.obey(:cut_to_news)
    evening.advance(500)
  }

  evening
}

test "the as-run sheet bills nothing for a spot that was one second short" {
  expect csv.rows(as_run_csv(as_run(all_news())), ',') == [
    ["Time", "Break", "Item", "Length", "Seconds aired", "Outcome", "Billed"],
    ["7:01:30 PM", "Pregame", "Doze", "30", "30", "Aired", "4250"],
    ["7:02:00 PM", "Pregame", "Lagoon", "45", "44", "Cut off", "0"],
  ]
}

test "the sheet of airings owed has a spot that was cut off and never aired, with its terms" {
  // It's rebooked for 7:20, and then loses that place to its rival Tern Air, which pays $8,400.
  lines = owed(all_news())
  expect lines.size == 80
  expect csv.rows(owed_csv(lines.filter(it => it.title == "Lagoon" and it.price == 4050)), ',') == [
    ["Advertiser", "Length", "Permitted hours", "Reason", "Price"],
    ["Lagoon", "45", "7:00–8:00", "Outbid for its place", "4050"],
  ]
}

test "a spot's card says whether it was billed or is owed, as the sheets do" {
  evening = all_news()
  expect evening.traffic.aired[0].plan.spots[..2].map(spot => standing(evening, spot)) == [
    "Aired in full at 7:01:30, and billed $4,250.",
    "Never aired in full. It isn't billed, and an airing is owed.",
  ]
}

fn reasons_at_ten(take evening: Evening, brand: Str, price: Int) -> List<Text> {
  evening.advance(closing_time)
  owed(evening).filter(it => it.title == brand and it.price == price).map(it => it.reason)
}

test "a break that slid out of a spot's hours has come back only if all its airtime is in them" {
  // This one is trimmed as it begins, to run from 7:58:12 to 7:59:29.
  expect reasons_at_ten(Evening(256), "Volta", 5650) == ["Its break came back without it"]

  // This one goes on the air to end at 8:00:20, and is over by 8:00 only as play restarts early.
  expect reasons_at_ten(Evening(131), "Wobble", 1850) == ["Slid out of its hours"]
}

test "a spot that lost its place to one at the same price is owed for a reshuffle" {
  var evening = Evening(31)
  evening.advance(4437)
  expect owed(evening).map(it => "{it.title} {it.price} {it.reason}")
    == ["Volta 1350 Outbid for its place", "Zippy 1350 Lost its place in a reshuffle"]
}
