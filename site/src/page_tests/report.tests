// The report at 10:00, with its tables and downloads.
import test_tabs { css, open_tab, role }
import ./helpers { download_rows, lost_and_owed, open_game, open_ruined_evening, search, total }

with test_tabs

test "the report has what aired, what was lost and what's owed" {
  set_time_limit(5m)
  tab = open_ruined_evening()
  expect lost_and_owed(tab) == ["$263,600", "80"]
  expect tab.texts(css(".sums dd")) == ["$267,850", "$4,250", "$0", "1"]
  expect tab.texts(css("tbody td"))[..3] == ["Tern Air", "60", "7:00–8:00"]
  tab.click("What aired")
  expect tab.texts(css("tbody td")) == [
    "7:01:30", "Pregame", "Doze", "Aired", "30 of 30", "$4,250",
    "7:02:00", "Pregame", "Lagoon", "Cut off", "10 of 45", "$0",
  ]
}

test "a night can end with nothing owed, though airings were cut off" {
  set_time_limit(120s)
  tab = open_game(43)
  tab.click("Skip to 10:00")
  expect tab.texts(css("#result")) == ["Final: Foxes 80, Herons 79"]
  expect tab.texts(css("#comparison"))[0].starts_with("You left the log alone.")
  expect lost_and_owed(tab) == ["$0", "0"]
  sums = tab.texts(css(".sums dd"))
  (billed, cut_off) = (sums[1], sums[3])
  expect billed == "$270,150" and cut_off == "2"
  expect tab.is_visible("Nothing is owed. Every spot aired in full.")
  expect download_rows(tab) == [["Advertiser", "Length", "Permitted hours", "Reason", "Price"]]
}

test "the tables and their downloads add up to the report's figures" {
  tab = open_tab("/")
  tab.click("Skip to 10:00")
  figures = tab.texts(css(".verdict dd"))
  (lost, billed, rebooked) = (total(figures[0..1]), total(figures[3..4]), total(figures[4..5]))
  expect lost > 0 and lost + billed == 267_850
  expect total(tab.texts(css("tbody tr"))) == lost and "{tab.count(css("tbody tr"))}" == figures[1]
  expect total(download_rows(tab)[1..].map(row => "${row[4]}")) == lost
  tab.click("What aired")
  rows = download_rows(tab)
  expect rows[1] == ["7:01:30 PM", "Pregame", "Doze", "30", "30", "Aired", "4250"]
  expect total(rows[1..].map(row => "${row[6]}")) == billed
  expect total(rows.filter(row => row[5] == "Replacement").map(row => "${row[6]}")) == rebooked
}

test "a replay is the same game, and is compared with leaving it alone" {
  set_time_limit(5m)
  tab = open_ruined_evening()
  verdict = tab.texts(css("#comparison"))
  result = tab.texts(css("#result"))
  expect result == ["Final after OT: Foxes 82, Herons 84"]
  tab.click("Replay this game")
  tab.click("Skip to 10:00")
  lost = total(tab.texts(css(".headline .danger")))
  expect tab.texts(css("#result")) == result
  expect verdict == [
    "Left alone, this game would have lost ${lost.with_commas()}. "
      + "Your calls cost ${(263_600 - lost).with_commas()} more.",
  ]
}

test "an airing that's owed is found by its price, as the table writes it" {
  tab = open_tab("/")
  tab.click("Skip to 10:00")
  expect search(tab, "$5,300") == ["Chirp 60 7:00–8:00 Its break was shortened $5,300"]
}

test "a spot that was cut off is found by its seconds, as the table writes them" {
  tab = open_tab("/")
  tab.click("Skip to 10:00")
  tab.click("What aired")

  // Each word is looked for by itself, and the second row has all three.
  expect search(tab, "58 of 60") == [
    "8:03:37 Q2 second break Lagoon Cut off 58 of 60 $0",
    "8:55:58 End of Q3 Doze Aired 30 of 30 $4,600",
  ]
}

// A row has to have every word of a search, so this tries all of its cells at once.
test "each row of each table is found by all that it shows" {
  set_time_limit(120s)
  tab = open_tab("/")
  tab.click("Skip to 10:00")
  tab.click(role(:tab, each("Airings owed", "What aired")))
  rows = tab.texts(css("tbody tr"))
  expect rows.size > 10
  for row in rows { expect search(tab, row).has(row) }
}

test "what aired can be filtered by outcome, and sorted by the amount billed" {
  tab = open_tab("/")
  tab.click("Skip to 10:00")
  tab.click("What aired")
  tab.click(role(:button, "Billed"))
  tab.click(role(:button, "Billed"))
  expect tab.texts(css("tbody tr"))[0].ends_with("Tern Air Replacement 60 of 60 $8,400")
  tab.click("Filter by Outcome")
  tab.click(role(:checkbox, "Cut off"))
  expect tab.texts(css("tbody .badge")) == List.filled(5, Text("Cut off"))
}
