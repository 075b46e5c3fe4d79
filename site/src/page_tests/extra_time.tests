// Add :30 and Drop :30.
import test_tabs { css, open_tab }
import ./helpers {
  at_risk, clock, in_break, lost_and_owed, on_air, row_buttons, run_until, skip_breaks, whole_log,
}

with test_tabs

test "adding 30 seconds slides the evening, and moves no spot without cause" {
  tab = open_tab("/")
  spots = tab.texts(css(".spot b"))
  expect tab.texts(css("#break-8 time")) == ["7:29:00"]
  expect in_break(tab, "7:20:20", row_buttons) == ["Add :30", "Cancel"]
  tab.click("Add 30 seconds to the 7:20 break")
  expect in_break(tab, "7:20:20", ".summary") == ["2:00 spots + 0:30 promos = 2:30 · $13,250"]
  expect tab.texts(css(".spot b")) == spots and tab.count(css(".move")) == 0
  expect tab.texts(css("#break-8 time")) == ["7:29:30"]
  expect tab.is_focused("Take 30 seconds off the 7:20 break")
  tab.click("Skip to 10:00")
  expect lost_and_owed(tab) == ["$22,700", "9"]
  expect tab.texts(css("#comparison"))[0]
    .starts_with("Left alone, this game would have lost $28,500")
  expect tab.count(css("#actual .pod[data-tip='Q1 second break, 7:22:39']")) == 1
}

test "a longer break takes a spot from another, whose place goes to a bumped one" {
  tab = open_tab("/")
  skip_breaks(tab, 13)
  expect clock(tab) == "8:43:37" and at_risk(tab) == 15_550
  expect in_break(tab, "8:43:37", row_buttons) == ["Cancel"]
  tab.click("Add 30 seconds to the 8:52 break")
  expect in_break(tab, "8:52:17", ".summary") == ["2:55 spots + 0:05 promos = 3:00 · $22,700"]
  expect tab.texts(css(".entry:first-child .move"))
    == ["Stride :30 Made way for another spot → 8:52", "Fizzo :30 Room opened up → 9:10"]
  expect in_break(tab, "9:10:37", ".spot b").has("Fizzo") and at_risk(tab) == 13_850
  tab.click("Skip to 10:00")
  expect lost_and_owed(tab) == ["$24,100", "11"]
}

test "30 seconds on the last break saves a spot that would be owed" {
  tab = open_tab("/")
  skip_breaks(tab, 20)
  expect clock(tab) == "9:44:14"
  tab.click("Add 30 seconds to the 9:54 break")
  expect tab.texts(css(".entry:first-child .move")) == ["Tundra :30 Room opened up → 9:54"]
  expect tab.count(css(".on-air + .break [data-tip^='Tundra :30'][data-tip*='$1,900']")) == 1
  expect tab.count(css(".on-air + .break .promo")) == 0
  tab.click("Skip to 10:00")
  expect lost_and_owed(tab) == ["$26,600", "10"]
}

test "a break can't be lengthened past 10:00, but it can push a later one there" {
  tab = open_tab("/")
  skip_breaks(tab, 14)
  expect clock(tab) == "8:55:38" and at_risk(tab) == 15_550
  expect in_break(tab, "9:57:08", ".summary")[0].contains("= 2:30")
  expect tab.is_disabled("Add 30 seconds to the 9:57 break")
  tab.click("Add 30 seconds to the 9:04 break")
  expect in_break(tab, "9:57:38", ".summary") == ["Runs past 10:00"] and at_risk(tab) == 21_800
  expect in_break(tab, "9:57:38", row_buttons) == ["Cancel"]
}

test "the officials count a break's extra time when they trim it" {
  is_added = each(false, true)
  tab = open_tab("/")
  if is_added { tab.click("Add 30 seconds to the 7:11 break") }
  skip_breaks(tab, 3)
  length = if is_added { "1:45" } else { "1:24" }
  expect clock(tab) == "7:14:35" and on_air(tab)[2] == "On air · 0:00 of {length} · $0 billed"
  expect tab.texts(css(".entry h3"))[0] == "Officials trim the break to {length}"
  expect tab.texts(css(".on-air + .break time")) == [if is_added { "7:23:00" } else { "7:22:39" }]
}

test "a standby break takes 30 seconds from a long stoppage, and no other break moves" {
  set_time_limit(120s)
  tab = open_tab("/")
  skip_breaks(tab, 4)
  tab.click("Fast")
  run_until(tab, "7:31:00")
  tab.click("Stand by")
  times = tab.texts(css(".break time, #overrun"))
  tab.click("Add 30 seconds to the 7:31 break")
  expect in_break(tab, "7:31:13", ".summary")[0].contains("= 2:30")
  expect tab.texts(css(".break time, #overrun")) == times
}

test "a canceled break offers only Restore, and comes back with its extra time" {
  tab = open_tab("/")
  skip_breaks(tab, 13)
  tab.click("Add 30 seconds to the 8:52 break")
  tab.click("Cancel the 8:52 break")
  expect in_break(tab, "8:52:17", row_buttons) == ["Restore"]
  tab.click("Restore the 8:52 break")
  expect in_break(tab, "8:52:17", ".summary")[0].contains("= 3:00") and at_risk(tab) == 13_850
  expect in_break(tab, "8:52:17", row_buttons) == ["Drop :30", "Cancel"]
}

test "extra time can be dropped after a reload, which puts every row back" {
  tab = open_tab("/")
  skip_breaks(tab, 13)
  before = whole_log(tab)
  tab.click("Add 30 seconds to the 8:52 break")
  tab.reload()
  expect at_risk(tab) == 13_850
  tab.click("Take 30 seconds off the 8:52 break")
  expect whole_log(tab) == before and at_risk(tab) == 15_550
  expect tab.texts(css(".entry.yours h3"))
    == ["You took 30 seconds off the 8:52 break", "You added 30 seconds to the 8:52 break"]
  tab.click("Skip to 10:00")
  expect lost_and_owed(tab) == ["$28,500", "11"]
}

test "dropping its extra time saves a break that has slid past 10:00" {
  tab = open_tab("/")
  skip_breaks(tab, 13)
  tab.click("Add 30 seconds to the 9:53 break")
  tab.click("Next break")
  expect in_break(tab, "9:57:08", ".summary") == ["Runs past 10:00"]
  expect in_break(tab, "9:57:08", row_buttons) == ["Drop :30", "Cancel"]
  tab.click("Take 30 seconds off the 9:57 break")
  expect in_break(tab, "9:57:08", ".summary")[0].contains("= 2:30")
  expect tab.is_disabled("Add 30 seconds to the 9:57 break")
}

test "extra time can be dropped from a break that falls in the news" {
  tab = open_tab("/")
  before = whole_log(tab)
  tab.click("Add 30 seconds to the 7:01 break")
  tab.click("Cut to news")
  expect in_break(tab, "7:01:30", ".summary") == ["Lost to news"]
  tab.click("Take 30 seconds off the 7:01 break")
  expect in_break(tab, "7:01:30", row_buttons) == ["Cancel"]
  tab.click("End the news")
  expect whole_log(tab) == before
}
