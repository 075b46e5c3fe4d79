// Forcing overtime, canceling a break and cutting to news.
import test_tabs { css, open_tab }
import ./helpers {
  at_risk, clock, in_break, lost_and_owed, open_during_lagoon, row_buttons, skip_breaks,
}

with test_tabs

test "forcing overtime adds two breaks and pushes one off the end" {
  tab = open_tab("/")
  expect tab.texts(css("#hint-overtime")) == ["Adds 12:30"]
  tab.click("Force overtime")
  expect tab.is_disabled("Force overtime") and tab.texts(css("#hint-overtime")) == ["OT is coming"]
  expect tab.count(css(".break")) == 21 and tab.texts(css("#overrun")) == ["12:30 late"]
  expect tab.texts(css(".lost h3, .lost .summary")) == ["Legends, part 3", "Runs past 10:00"]
}

test "overtime can be forced again and again, until the game outlasts the log" {
  set_time_limit(120s)
  tab = open_tab("/")
  tab.click("Force overtime")
  skip_breaks(tab, 19)
  expect clock(tab) == "9:36:24"
  tab.click("Force overtime")
  expect tab.texts(css("#hint-overtime")) == ["2OT is coming"]
  skip_breaks(tab, 2)
  tab.click("Force overtime")
  tab.click("Skip to 10:00")
  expect tab.texts(css("#result")) == ["Foxes 92, Herons 92, and still playing when we left"]
  expect lost_and_owed(tab) == ["$33,400", "14"]
}

test "a canceled break pulls the log up, and restoring it brings its spots back" {
  tab = open_tab("/")
  before = tab.texts(css(".break"))
  tab.click("Cancel the 7:11 break")
  expect tab.texts(css("#break-4 .summary")) == ["Canceled"]
  expect tab.texts(css("#break-6 time, #break-6 .slip")) == ["7:18:20", "−2:00"]
  expect tab.texts(css("#overrun")) == ["2:00 early"]
  expect tab.texts(css(".replacement b")).has("Volta")
  tab.click("Restore the 7:11 break")
  expect tab.texts(css(".break")) == before
}

test "news wipes out a break, unless it's ended in time" {
  tab = open_tab("/")
  tab.click("Cut to news")
  expect tab.texts(css(".lost h3, .lost .summary")) == ["Pregame", "Lost to news"]
  expect tab.texts(css("#hint-cancel, #hint-news")) == ["Next, at 7:11", "Runs until 7:10"]
  tab.click("End the news")
  expect tab.count(css(".lost")) == 0 and tab.count(css(".replacement")) == 0
  expect tab.texts(css(".entry h3")) == ["You came back from the news", "You cut away for news"]
}

test "a spot that's cut off, by news or by canceling, isn't billed" {
  button = each("Cut to news", "Cancel break")
  tab = open_during_lagoon()
  expect tab.texts(css("#hint-cancel")) == ["The one on air"]
  tab.click(button)
  expect tab.texts(css("#break-1 .summary")) == ["Ran 0:40 of 2:00 · $4,250 billed"]
  expect tab.texts(css("#billed dd")) == ["1 spot", "$4,250"]
  moves = tab.texts(css(".move"))
  expect moves.any(move => move.starts_with("Lagoon :45 Cut off partway"))
  expect moves.any(move => move.starts_with("Stride :20 Its break ended early"))
}

test "the desk and its key pass over a break that's lost to news, though its row has Cancel" {
  set_time_limit(120s)
  tab = open_tab("/")
  tab.click("Cut to news")
  if each(false, true) { tab.press("c") } else { tab.click("Cancel break") }
  expect in_break(tab, "7:11:40", ".summary") == ["Canceled"]
  expect in_break(tab, "7:01:30", ".summary") == ["Lost to news"]
  expect in_break(tab, "7:01:30", row_buttons) == ["Cancel"]
}

test "with no break left to air, the desk cancels nothing, but a row past 10:00 still can" {
  set_time_limit(120s)
  tab = open_tab("/")
  skip_breaks(tab, 21)
  expect clock(tab) == "9:54:44"
  tab.click("Cancel break")
  expect tab.is_disabled("Cancel break") and tab.texts(css("#hint-cancel")) == ["None left"]
  changes = tab.texts(css(".entry h3"))
  tab.press("c")
  expect tab.texts(css(".entry h3")) == changes
  tab.click(css("li:first-child > .bumped"))
  expect tab.texts(css("dialog h2, #standing")) == ["Chirp :60", "No breaks are left tonight."]
  tab.click("Close")
  expect in_break(tab, "10:02:44", "+ .break time") == ["10:14:44"] and at_risk(tab) == 38_950
  tab.click("Cancel the 10:02 break")
  expect in_break(tab, "10:02:44", "+ .break time") == ["10:12:14"] and at_risk(tab) == 38_950
}

test "the keys work the desk, but not from behind a card" {
  tab = open_tab("/")
  for letter in ["b", "c", "o", "n"] { tab.press(letter) }
  done: List<Text> = [
    "You cut away for news",
    "You forced overtime",
    "You canceled the break on the air",
  ]
  expect tab.texts(css(".entry h3")) == done
  tab.press("p")
  expect tab.is_visible("Pause")
  tab.click(css("#break-1 .trade-beds"))
  tab.press("c")
  expect tab.texts(css(".entry h3")) == done
}
