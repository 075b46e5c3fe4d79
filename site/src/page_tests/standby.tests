// Standing by, and the breaks that it takes.
import test_tabs { BrowserTab, css, open_tab, role }
import ./helpers {
  at_risk, clock, download_rows, in_break, lost_and_owed, on_air, open_in_first_standby,
  row_buttons, run_until, skip_breaks, whole_log,
}

with test_tabs

fn other_break_times(tab: BrowserTab) -> List<Text?> {
  bars = tab.count(css("#actual .bar"))
  List
    .filled_by(bars, i => css("#actual-bar-{i}.pod:not(.gone):not([data-tip^='Standby'])"))
    .filter(bar => tab.count(bar) == 1)
    .map(bar => tab.attribute(bar, "data-tip"))
}

test "standing by takes a break in the replay review, with spots from after the game" {
  tab = open_in_first_standby()
  expect clock(tab) == "7:10:48"
  expect on_air(tab)
    == ["7:10:48", "Standby break", "On air · 0:00 of 2:00 · $0 billed", "Zippy", "Bison", "Fizzo"]
  expect tab.texts(css(".entry.yours h3"))
    == ["You took a standby break of 2:00", "You stood by for a stoppage"]
  expect tab.texts(css(".entry:first-child .move")).sorted() == [
    "Bison :60 Pulled forward to a standby break → 7:10",
    "Fizzo :30 Pulled forward to a standby break → 7:10",
    "Zippy :30 Pulled forward to a standby break → 7:10",
  ]
  expect tab.texts(css("#standby b, #hint-standby")) == ["Stand by", "2 breaks left"]
  expect tab.texts(css(".on-air + .break time")) == ["7:14:35"]
  expect tab.count(css("#actual .pod[data-tip='Standby break, 7:10:48']")) == 1
  expect tab.count(css("#actual .stoppage[data-tip='Replay review, 7:10:38']")) == 1
  tab.click("Skip to 10:00")
  expect lost_and_owed(tab) == ["$21,550", "9"]
  tab.click(role(:tab, "What aired"))
  expect download_rows(tab).filter(row => row[1] == "Standby break") == [
    ["7:10:48 PM", "Standby break", "Zippy", "30", "30", "Replacement", "2200"],
    ["7:11:18 PM", "Standby break", "Bison", "60", "60", "Replacement", "3700"],
    ["7:12:18 PM", "Standby break", "Fizzo", "30", "30", "Replacement", "1700"],
  ]
}

test "a standby break that spans 9:00 takes only spots that may air on both sides of it" {
  set_time_limit(120s)
  tab = open_tab("/")
  skip_breaks(tab, 13)
  expect clock(tab) == "8:43:37"
  tab.click("Stand by")
  while tab.is_visible("Stand down") { tab.click("Next break") }
  expect on_air(tab)
    == ["8:59:34", "Standby break", "On air · 0:00 of 2:00 · $0 billed", "Bison", "Fizzo", "Tundra"]
  expect at_risk(tab) == 17_250
  expect tab.texts(css(".bumped")).any(it => it.starts_with("Hops :60 9:00–10:00"))
  tab.click("Skip to 10:00")
  expect lost_and_owed(tab) == ["$20,650", "7"]
}

test "three standby breaks are all that an evening gets, and they move no other" {
  set_time_limit(120s)
  tab = open_in_first_standby()
  tab.click("Stand by")
  skip_breaks(tab, 3)
  expect on_air(tab)
    == ["7:26:41", "Standby break", "On air · 0:00 of 1:15 · $0 billed", "Zippy", "Promo 15s"]
  expect tab.texts(css("#hint-standby")) == ["1 break left"]
  tab.click("Stand by")
  tab.click("Next break")
  expect on_air(tab)[..3] == ["7:30:57", "Standby break", "On air · 0:00 of 2:00 · $0 billed"]
  expect tab.is_disabled("Stand by") and tab.texts(css("#hint-standby")) == ["None left tonight"]
  tab.click("Skip to 10:00")
  expect lost_and_owed(tab) == ["$12,800", "4"]
  expect tab.texts(css("#comparison"))
    == ["Left alone, this game would have lost $28,500. Your calls saved $15,700."]
  alone = open_tab("/", browser: "another")
  alone.click("Skip to 10:00")
  expect other_break_times(tab).size == 21 and other_break_times(tab) == other_break_times(alone)
}

test "canceling a standby break on the air goes back to the stoppage, and wins no time" {
  set_time_limit(120s)
  tab = open_in_first_standby()
  run_until(tab, "7:11:28")
  tab.click("Cancel break")
  expect tab.texts(css(".break:first-child .summary")) == ["Ran 0:40 of 2:00 · $2,200 billed"]
  expect tab.texts(css(".move")).any(move => move.starts_with("Bison :60 Cut off partway"))
  expect tab.texts(css("#billed dd")) == ["4 spots", "$12,200"]
  expect tab.texts(css(".caption, #hint-standby")) == ["Replay review", "2 breaks left"]
  run_until(tab, "7:13:04")
  expect clock(tab) == "7:13:04" and tab.texts(css(".caption")) == ["Replay review"]
  tab.click("Slow")
  run_until(tab, "7:13:05")
  expect tab.count(css(".caption")) == 0
  tab.click("Next break")
  expect clock(tab) == "7:14:35"
}

test "a standby break can be added at once, and taken back after a reload" {
  set_time_limit(120s)
  tab = open_tab("/")
  skip_breaks(tab, 4)
  tab.click("Fast")
  run_until(tab, "7:31:00")
  before = whole_log(tab)
  expect tab.texts(css(".caption")) == ["Injury on the floor"] and at_risk(tab) == 1850
  tab.click("Stand by")
  row = ".break:nth-child(2)"
  expect clock(tab) == "7:31:03"
    and tab.texts(css("{row} time, {row} h3, {row} .spot b"))
      == ["7:31:13", "Standby break", "Bison", "Fizzo", "Nonna's"]
  expect tab.texts(css("{row} .summary"))[0].starts_with("1:45 spots + 0:15 promos = 2:00")
  expect at_risk(tab) == 0
  added = whole_log(tab)
  tab.reload()
  expect whole_log(tab) == added
  tab.click("Cancel break")
  canceled = whole_log(tab)
  expect canceled[1] == "7:31:13 Standby break extra Canceled Restore"
  expect canceled[..1] + canceled[2..] == before and at_risk(tab) == 1850
  expect tab.texts(css("#standby b, #hint-standby")) == ["Stand by", "3 breaks left"]
  tab.click("Stand by")
  expect whole_log(tab) == canceled and tab.is_visible("Stand down")
  tab.click("Restore the 7:31 break")
  expect whole_log(tab) == added
}

test "a standby break that's lost to news can be canceled and restored, and is filled after it" {
  set_time_limit(120s)
  tab = open_tab("/")
  skip_breaks(tab, 4)
  tab.click("Fast")
  run_until(tab, "7:31:00")
  expect clock(tab) == "7:31:03"
  tab.click("Stand by")
  tab.click("Cut to news")
  expect in_break(tab, "7:31:13", ".summary") == ["Lost to news"]
  expect in_break(tab, "7:31:13", row_buttons) == ["Cancel"] and at_risk(tab) == 14_200
  times = tab.texts(css(".break time"))
  for button in ["Cancel the 7:31 break", "Restore the 7:31 break"] {
    tab.click(button)
    expect tab.texts(css(".break time")) == times and at_risk(tab) == 14_200
  }

  tab.click("End the news")
  expect in_break(tab, "7:31:13", ".spot b") == ["Bison", "Fizzo", "Nonna's"] and at_risk(tab) == 0
}

test "standing by lasts through a reload, and through a stoppage that's too short" {
  tab = open_tab("/")
  skip_breaks(tab, 5)
  expect clock(tab) == "7:36:28"
  tab.click("Stand by")
  tab.reload()
  expect tab.texts(css("#standby b")) == ["Stand down"]
  tab.click("Next break")
  expect on_air(tab)[..3] == ["7:43:22", "Standby break", "On air · 0:00 of 1:00 · $0 billed"]
  expect tab.is_visible("Free throws (+0:46)")
  expect tab.texts(css(".entry h3"))[1].ends_with("(+1:22)")
  tab.reload()
  expect tab.texts(css("#standby b, #hint-standby")) == ["Stand by", "2 breaks left"]
}

test "standing by and then down, with the key, makes no difference to the night" {
  tab = open_tab("/")
  for _ in 0..2 { tab.press("s") }
  expect tab.texts(css(".entry.yours h3")) == ["You stood down", "You stood by for a stoppage"]
  tab.click("Skip to 10:00")
  expect lost_and_owed(tab) == ["$28,500", "11"]
  expect tab.count(css("[data-tip^='Standby break']")) == 0
}

test "after the final buzzer, Stand by says why it's disabled" {
  set_time_limit(120s)
  tab = open_tab("/")
  while not tab.is_disabled("Stand by") { tab.click("Next break") }
  expect tab.texts(css("#hint-standby")) == ["The game is over"]
}
