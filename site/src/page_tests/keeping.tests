// The evening that the browser keeps.
import test_tabs { BrowserTab, css, open_blank_tab, open_tab, role, wait }
import ./helpers {
  at_risk, clock, download_rows, lost_and_owed, open_during_lagoon, skip_breaks, whole_log,
}

with test_tabs

fn finish_and_download(tab: BrowserTab) -> List<List<List<Text>>> {
  if tab.is_visible("Skip to 10:00") { tab.click("Skip to 10:00") }
  owed = download_rows(tab)
  tab.click(role(:tab, "What aired"))
  [owed, download_rows(tab)]
}

test "a reload brings back the same second, paused, and the night ends as it would have" {
  set_time_limit(120s)
  tab = open_during_lagoon()
  tab.click("Cut to news")
  before = tab.screen()
  tab.reload()
  wait(2s)
  expect tab.screen() == before
  expect clock(tab) == "7:02:10" and tab.is_visible("Resume")
  expect tab.texts(css("#hint-news")) == ["Runs until 7:12"]
  expect tab.texts(css("#billed dd")) == ["1 spot", "$4,250"] and at_risk(tab) == 5950
  steady = open_during_lagoon(browser: "another")
  steady.click("Cut to news")
  expect finish_and_download(tab) == finish_and_download(steady)
}

test "a tab that's closed while the clock runs comes back at the second that it had reached" {
  tab = open_tab("/")
  tab.click("Go on air")
  wait(1050ms)
  tab.close()
  again = open_tab("/")
  wait(1s)
  expect clock(again) == "7:01:00" and again.is_visible("Resume")
}

test "a call that was made before a reload can be taken back" {
  tab = open_tab("/")
  skip_breaks(tab, 3)
  expect clock(tab) == "7:14:35" and at_risk(tab) == 0
  before = whole_log(tab)
  tab.click("Cancel the 8:27 break")
  tab.reload()
  expect at_risk(tab) == 4250
  tab.click("Restore the 8:27 break")
  expect at_risk(tab) == 0 and whole_log(tab) == before
}

test "the report is kept until the next game replaces it, and nonsense opens the first game" {
  set_time_limit(120s)
  tab = open_tab("/")
  tab.click("Skip to 10:00")
  downloads = finish_and_download(tab)
  tab.reload()
  expect lost_and_owed(tab) == ["$28,500", "11"]
  expect finish_and_download(tab) == downloads
  tab.click("Next game")
  tab.reload()
  expect clock(tab) == "7:00:00" and tab.texts(css("#sold")) == ["$252,200 sold"]
  tab.store(:local, "evening", "nonsense")
  tab.reload()
  expect clock(tab) == "7:00:00" and tab.texts(css("#sold")) == ["$267,850 sold"]
}

test "a replay replaces what's kept" {
  tab = open_tab("/")
  tab.click("Cut to news")
  tab.click("Skip to 10:00")
  tab.click("Replay this game")
  tab.reload()
  expect clock(tab) == "7:00:00" and tab.count(css(".entry")) == 0
  expect tab.texts(css("#sold")) == ["$267,850 sold"]
}

test "two tabs run side by side, and the one that changed last is kept" {
  (one, other) = (open_tab("/"), open_tab("/"))
  other.click("Cut to news")
  one.click("Go on air")
  other.click("Slow")
  other.click("Go on air")
  wait(550ms)
  one.click("Pause")
  wait(500ms)
  expect (clock(one), clock(other)) == ("7:00:30", "7:00:30")
  other.click("Pause")
  expect one.count(css(".entry")) == 0 and other.count(css(".entry")) == 1
  expect open_tab("/").texts(css(".entry h3")) == ["You cut away for news"]
  one.click("Force overtime")
  other.reload()
  expect other.texts(css(".entry h3")) == ["You forced overtime"]
}

test "a tab that changes nothing leaves another tab's evening kept" {
  set_time_limit(120s)
  (idle, finished, busy) = (open_tab("/"), open_tab("/"), open_tab("/"))
  idle.click("Force overtime")
  finished.click("Skip to 10:00")
  busy.click("Next break")
  idle.click("Fast")
  idle.press("o")
  idle.click(css("#break-1 .trade-beds"))
  for letter in ["b", "n", "p"] { finished.press(letter) }
  wait(1s)
  idle.close()
  finished.close()
  busy.reload()
  expect clock(busy) == "7:01:30" and busy.count(css(".entry")) == 0
}

test "if the browser won't save, the page goes on, and says so until it will" {
  warning = "This browser won't save, so the evening isn't being kept."
  tab = open_blank_tab()
  tab.set_storage_full(true)
  tab.visit("/")
  tab.click("Next break")
  tab.click("Cut to news")
  expect clock(tab) == "7:01:30" and tab.count(css(".entry")) == 1
  expect tab.is_visible(warning) and tab.count(role(:alert)) == 0
  tab.set_storage_full(false)
  tab.click("End the news")
  expect not tab.is_visible(warning)
  tab.reload()
  expect clock(tab) == "7:01:30" and tab.count(css(".entry")) == 2
}
