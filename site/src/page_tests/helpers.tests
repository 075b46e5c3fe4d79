// What the page tests share: ways to open an evening, to move through it, and to read the page.
//
// The first game is always the same. Its first three breaks are sold like this:
//   7:01:30  Lagoon :45 $4,050, Doze :30 $4,250, Stride :20 $1,700
//   7:11:40  Koko :15 $1,500, Volta :60 $6,500, Nimbus :15 $1,450, Orbit :30 $3,350
//   7:20:20  Hops :30 $3,800, Klix :20 $2,000, Orbit :20 $2,750, Anvil :20 $1,700, Bison :30 $3,000
import csv
import test_tabs { BrowserTab, css, open_blank_tab, open_tab, wait }

// The first game is number 6. `time` is in seconds after 7:00.
pub fn open_game(number: Int, time: Int = 0) -> BrowserTab {
  tab = open_blank_tab()
  tab.store(:local, "evening", `{"seed":` + "{5 + number}" + `,"now":` + "{time}" + `,"calls":[]}`)
  tab.visit("/")
  tab
}

// Pauses 40 seconds into the first break, when Doze has aired and Lagoon has had 10 of its 45.
pub fn open_during_lagoon(browser: Str = "tab") -> BrowserTab {
  tab = open_tab("/", browser: browser)
  tab.click("Next break")
  tab.click("Resume")
  wait(2050ms)
  tab.click("Pause")
  expect clock(tab) == "7:02:10"
  tab
}

// Pauses at 7:10:48, as a standby break begins in a replay review.
pub fn open_in_first_standby() -> BrowserTab {
  tab = open_tab("/")
  expect tab.texts(css("#hint-standby")) == ["3 breaks left"]
  tab.click("Stand by")
  skip_breaks(tab, 3)
  tab
}

// Lets Doze air, cuts Lagoon off, and then leaves every break as it starts.
pub fn open_ruined_evening() -> BrowserTab {
  tab = open_during_lagoon()
  while tab.is_visible("Next break") {
    tab.click("Cancel break")
    tab.click("Next break")
  }

  tab
}

pub fn skip_breaks(tab: BrowserTab, count: Int) {
  for _ in 0..count { tab.click("Next break") }
}

pub fn run_until(tab: BrowserTab, time: Str) {
  tab.click("Resume")
  while clock(tab) < time { wait(100ms) }
  tab.click("Pause")
}

pub fn clock(tab: BrowserTab) -> Text {
  [time] = tab.texts(css("#clock")) else panic("the page has one clock")
  time
}

// Adds up the sums of money that these texts end with.
pub fn total(texts: [Text]) -> Int {
  texts.sum(text => text.cut_last('$').1?.replace(",", "").to_int() else panic("{text} has no sum"))
}

pub fn at_risk(tab: BrowserTab) -> Int { total(tab.texts(css("#unplaced"))) }

// Each row of the log, and each spot that has no room.
pub fn whole_log(tab: BrowserTab) -> List<Text> { tab.texts(css(".break, .bumped")) }

// The heading and the blocks of the row that's on the air.
pub fn on_air(tab: BrowserTab) -> List<Text> {
  tab.texts(css(".on-air time, .on-air h3, .on-air .summary, .on-air .spot b, .on-air .promo"))
}

// The text of some parts of the row for the break that starts at this time.
pub fn in_break(tab: BrowserTab, time: Str, part: Str) -> List<Text> {
  index = tab.texts(css(".break time")).find(time) else panic("no break starts at {time}")
  tab.texts(css(".break:nth-child({index + 1}) {part}"))
}

pub const row_buttons = ".heading button"

// The report's two main figures.
pub fn lost_and_owed(tab: BrowserTab) -> List<Text> { tab.texts(css(".headline dd")) }

pub fn download_rows(tab: BrowserTab) -> List<List<Text>> {
  tab.click("Download CSV")
  file = tab.downloads().last() else panic("nothing was downloaded")
  csv.rows(file.text(), ',')
}

pub fn search(tab: BrowserTab, words: Str) -> List<Text> {
  tab.type("Search", words)
  wait(1s)
  tab.texts(css("tbody tr"))
}
