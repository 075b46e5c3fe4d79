// The page as a whole, and what it shows while an evening runs. page_tests has a file for each of
// the other subjects.
import test_tabs { css, open_tab, wait }
import ./page_tests/helpers {
  at_risk, clock, lost_and_owed, open_during_lagoon, skip_breaks, total,
}
import ./rules/evening { Evening }

with test_tabs

// README.md opens with this example.
test "a newcomer stands by, skips to 10:00, and learns what that saved" {
  set_time_limit(120s)
  tab = open_tab("/")
  expect tab.texts(css("#overrun, .monitor h2")) == ["On time", "The game is going to run long."]
  expect tab.texts(css(".monitor p"))[0].starts_with("You have 81 commercials to air by 10:00.")
  tab.click("Stand by")
  tab.click("Skip to 10:00")
  expect lost_and_owed(tab) == ["$21,550", "9"]
  expect tab.texts(css("#comparison"))
    == ["Left alone, this game would have lost $28,500. Your calls saved $6,950."]
}

test "the log opens with every break filled" {
  tab = open_tab("/")
  expect tab.count(css(".break")) == 19
  expect tab.texts(css("#break-1 time")) == ["7:01:30"]
  expect tab.texts(css("#break-1 .spot b")) == ["Doze", "Lagoon", "Stride"]
  expect tab.texts(css("#break-1 .promo")) == ["Promo 20s", "Promo 5s"]
  expect tab.texts(css("#break-1 .summary")) == ["1:35 spots + 0:25 promos = 2:00 · $10,000"]
}

test "a break is drawn to scale" {
  tab = open_tab("/")
  expect tab.attribute(css("#break-1 .block:nth-child(2)"), "style") == "width: 37.5%;"
  expect tab.attribute(css("#break-8 .block:first-child"), "style") == "width: 20%;"
}

test "a timeout adds a break and slides the rest" {
  tab = open_tab("/")
  skip_breaks(tab, 2)
  expect tab.texts(css(".on-air h3, .on-air .slip")) == ["Herons timeout", "extra"]
  expect tab.texts(css(".on-air .summary")) == ["On air · 0:00 of 0:46 · $0 billed"]
  expect tab.texts(css("#break-4 time, #break-4 .slip")) == ["7:12:26", "+0:46"]
  expect tab.texts(css("#overrun")) == ["0:46 late"]
}

test "the clock waits to be started, follows the speed, and stops when paused" {
  tab = open_tab("/")
  wait(1s)
  tab.click("Go on air")
  wait(1050ms)
  expect clock(tab) == "7:01:00"
  tab.click("Slow")
  wait(2s)
  expect clock(tab) == "7:01:40"
  tab.click("Pause")
  wait(5s)
  expect tab.texts(css(".on-air .summary")) == ["On air · 0:10 of 2:00 · $0 billed"]
}

test "the monitor shows what's going out" {
  tab = open_during_lagoon()
  expect tab.texts(css(".monitor h2")) == ["Lagoon"]
  tab.click("Cut to news")
  expect tab.is_visible("Escaped emu closes the interstate")
  tab.click("End the news")
  expect tab.texts(css(".monitor h2")) == ["Tip-Off Tonight"]

  // The game tips off at 7:05, and its clock runs at half speed.
  tab.click("Resume")
  wait(3050ms)
  expect clock(tab) == "7:05:10"
  expect tab.texts(css("#score span")) == ["Foxes 0", "Herons 0", "Q1 9:55"]
}

test "each team is shown with its own score" {
  tab = open_tab("/")
  skip_breaks(tab, 8)
  var same = Evening(6)
  for _ in 0..8 { same.advance_to_next_break() }
  tab.click("Cancel break")
  (away, home) = (same.game.away_score, same.game.home_score)
  expect away != home and tab.texts(css("#score span"))[..2] == ["Foxes {away}", "Herons {home}"]
}

test "the timeline draws each break where it has slid to" {
  tab = open_tab("/")
  tab.click("Force overtime")
  tab.click("Next break")
  expect tab.count(css("#printed .pod")) == 19 and tab.count(css("#actual .pod")) == 21
  expect tab.texts(css("#actual .game")) == ["Q1", "Q2", "Q3", "Q4", "OT"]

  // The last break was printed at 9:53:30, and is now 750 seconds later, on a scale of 12,600.
  expect tab.attribute(css("path.gone"), "d") == "M 10410 0 C 10410 1 11160 1 11160 2"
  expect tab.attribute(css(".pod.gone"), "style")?.contains("left: 88.57") == true
  expect tab.attribute(css("#playhead"), "style")?.contains("left: 0.71") == true
}

test "the revenue agrees with the log and with the list of bumped spots" {
  tab = open_tab("/")
  expect tab.texts(css("#to-come dd")) == ["81 spots", "$267,850"]
  expect tab.is_visible("Every spot has a place, for now. Click one in the log to see its terms.")
  for _ in 0..4 { tab.click("Cancel break") }
  unplaced = at_risk(tab)
  expect unplaced > 0 and unplaced == total(tab.texts(css(".bumped")))
  expect total(tab.texts(css("#to-come"))) == 267_850 - unplaced
  expect total(tab.texts(css(".break:not(.lost) .summary"))) == 267_850 - unplaced
}

test "with every break canceled, every spot is at risk" {
  set_time_limit(120s)
  tab = open_tab("/")
  for _ in 0..19 { tab.click("Cancel break") }
  expect tab.is_disabled("Cancel break") and tab.count(css(".bumped")) == 81
  expect tab.texts(css("#unplaced dd")) == ["81 spots", "$267,850"]
}

test "spots that air in a replacement break are counted as rebooked" {
  tab = open_tab("/")
  tab.click("Cancel the 7:11 break")
  (moved, stranded) = (tab.count(css(".move")), tab.count(css(".move .danger")))
  expect tab.texts(css("summary")) == ["{moved - stranded} rebooked, {stranded} left with no room"]

  // These are the dearest two minutes of the first two breaks.
  expect tab.texts(css("#break-1 .spot b")) == ["Doze", "Orbit", "Volta"]
  skip_breaks(tab, 2)
  expect tab.texts(css("#billed dd, #recovered dd")) == ["3 spots", "$14,100", "2 spots", "$9,850"]
  expect tab.attribute(css(".money-bar .billed"), "style") == "flex-grow: 4250;"
  expect tab.attribute(css(".money-bar .recovered"), "style") == "flex-grow: 9850;"
}

test "a spot's card gives its terms and its history" {
  tab = open_during_lagoon()
  tab.click("Cut to news")
  tab.click(css("#break-1 .trade-beds"))
  expect tab.texts(css("#standing")) == ["Aired in full at 7:01:30, and billed $4,250."]
  tab.click("Close")
  tab.click(css("#break-1 .trade-travel"))
  expect tab.texts(css("dialog dd")) == ["45 seconds", "$4,050", "7:00–8:00", "Tern Air"]
  expect tab.texts(css("dialog li"))
    == ["Sold for the 7:01 break", "7:02 · You cut away for news Cut off partway → 7:20"]
  expect tab.texts(css("#standing")) == ["In the 7:20 break."]
  tab.click("Close")
  expect tab.texts(css("#break-6 .replacement b")).has("Lagoon")
}

test "a bumped spot's card says why no break can take it" {
  tab = open_tab("/")
  tab.click("Cut to news")
  expect tab.texts(css(".bumped b")) == ["Lagoon :45"]
  tab.click(css(".bumped"))
  expect tab.texts(css("#standing")) == [
    "No break to come can take it: 12 are outside its hours, 4 have a spot from its trade, "
      + "2 are too full.",
  ]
}

test "the clock waits while a card is open, and goes on when it's closed" {
  tab = open_tab("/")
  tab.click("Go on air")
  tab.click(css("#break-1 .trade-beds"))
  wait(5s)
  tab.press("escape")
  wait(1050ms)
  expect clock(tab) == "7:01:00"
}

test "an evening plays to its end, and the next one waits to be started" {
  set_time_limit(120s)
  tab = open_tab("/")
  tab.click("Fast")
  tab.click("Go on air")
  wait(90s)
  expect clock(tab) == "10:00:00"
  tab.click("Next game")
  wait(1s)
  expect clock(tab) == "7:00:00" and tab.count(css(".entry")) == 0
  expect tab.texts(css("#sold")) == ["$252,200 sold"]
}

test "no order of clicks breaks the page" {
  set_time_limit(120s)
  open_tab("/").run_random_steps(80)
}
