import test_tabs { BrowserTab, css, open_blank_tab, open_tab, role, wait }
import ./page_tests/helpers {
  at_risk, clock, download_rows, in_break, lost_and_owed, on_air, open_during_lagoon, open_game,
  open_in_first_standby, open_ruined_evening, row_buttons, run_until, search, skip_breaks, total,
  whole_log,
}
import ./rules/evening { Evening }

with test_tabs

test "the log opens with every break filled" {
  tab = open_tab("/")
  expect tab.count(css(".break")) == 19
  expect tab.texts(css("#break-1 time")) == ["7:01:30"]
  expect tab.texts(css("#break-1 .spot b")) == ["Doze", "Lagoon", "Stride"]
  expect tab.texts(css("#break-1 .promo")) == ["Promo 20s", "Promo 5s"]
  expect tab.texts(css("#break-1 .summary")) == ["1:35 spots + 0:25 promos = 2:00 · $10,000"]
}

test "the clock waits to be started, follows the speed, and stops when paused" {
  tab = open_tab("/")
  wait(1s)
  tab.click("Go on air")
  wait(1050ms)
  expect clock(tab) == "7:01:00"
  tab.click("Slow")
  wait(2s)
  expect clock(tab) == "7:01:40"
  tab.click("Pause")
  wait(5s)
  expect tab.texts(css(".on-air .summary")) == ["On air · 0:10 of 2:00 · $0 billed"]
}

test "a canceled break pulls the log up, and restoring it brings its spots back" {
  tab = open_tab("/")
  before = tab.texts(css(".break"))
  tab.click("Cancel the 7:11 break")
  expect tab.texts(css("#break-4 .summary")) == ["Canceled"]
  expect tab.texts(css("#break-6 time, #break-6 .slip")) == ["7:18:20", "−2:00"]
  expect tab.texts(css("#overrun")) == ["2:00 early"]
  expect tab.texts(css(".replacement b")).has("Volta")
  tab.click("Restore the 7:11 break")
  expect tab.texts(css(".break")) == before
}

test "a timeout adds a break and slides the rest" {
  tab = open_tab("/")
  skip_breaks(tab, 2)
  expect tab.texts(css(".on-air h3, .on-air .slip")) == ["Herons timeout", "extra"]
  expect tab.texts(css(".on-air .summary")) == ["On air · 0:00 of 0:46 · $0 billed"]
  expect tab.texts(css("#break-4 time, #break-4 .slip")) == ["7:12:26", "+0:46"]
  expect tab.texts(css("#overrun")) == ["0:46 late"]
}

test "a spot that's cut off, by news or by canceling, isn't billed" {
  button = each("Cut to news", "Cancel break")
  tab = open_during_lagoon()
  expect tab.texts(css("#hint-cancel")) == ["The one on air"]
  tab.click(button)
  expect tab.texts(css("#break-1 .summary")) == ["Ran 0:40 of 2:00 · $4,250 billed"]
  expect tab.texts(css("#billed dd")) == ["1 spot", "$4,250"]
  moves = tab.texts(css(".move"))
  expect moves.any(move => move.starts_with("Lagoon :45 Cut off partway"))
  expect moves.any(move => move.starts_with("Stride :20 Its break ended early"))
}

test "forcing overtime adds two breaks and pushes one off the end" {
  tab = open_tab("/")
  expect tab.texts(css("#hint-overtime")) == ["Adds 12:30"]
  tab.click("Force overtime")
  expect tab.is_disabled("Force overtime") and tab.texts(css("#hint-overtime")) == ["OT is coming"]
  expect tab.count(css(".break")) == 21 and tab.texts(css("#overrun")) == ["12:30 late"]
  expect tab.texts(css(".lost h3, .lost .summary")) == ["Legends, part 3", "Runs past 10:00"]
}

test "news wipes out a break, unless it's ended in time" {
  tab = open_tab("/")
  tab.click("Cut to news")
  expect tab.texts(css(".lost h3, .lost .summary")) == ["Pregame", "Lost to news"]
  expect tab.texts(css("#hint-cancel, #hint-news")) == ["Next, at 7:11", "Runs until 7:10"]
  tab.click("End the news")
  expect tab.count(css(".lost")) == 0 and tab.count(css(".replacement")) == 0
  expect tab.texts(css(".entry h3")) == ["You came back from the news", "You cut away for news"]
}

test "the revenue agrees with the log and with the list of bumped spots" {
  tab = open_tab("/")
  expect tab.texts(css("#to-come dd")) == ["81 spots", "$267,850"]
  expect tab.is_visible("Every spot has a place, for now. Click one in the log to see its terms.")
  for _ in 0..4 { tab.click("Cancel break") }
  unplaced = at_risk(tab)
  expect unplaced > 0 and unplaced == total(tab.texts(css(".bumped")))
  expect total(tab.texts(css("#to-come"))) == 267_850 - unplaced
  expect total(tab.texts(css(".break:not(.lost) .summary"))) == 267_850 - unplaced
}

test "with every break canceled, every spot is at risk" {
  set_time_limit(120s)
  tab = open_tab("/")
  for _ in 0..19 { tab.click("Cancel break") }
  expect tab.is_disabled("Cancel break") and tab.count(css(".bumped")) == 81
  expect tab.texts(css("#unplaced dd")) == ["81 spots", "$267,850"]
}

test "the monitor shows what's going out" {
  tab = open_during_lagoon()
  expect tab.texts(css(".monitor h2")) == ["Lagoon"]
  tab.click("Cut to news")
  expect tab.is_visible("Escaped emu closes the interstate")
  tab.click("End the news")
  expect tab.texts(css(".monitor h2")) == ["Tip-Off Tonight"]

  // The game tips off at 7:05, and its clock runs at half speed.
  tab.click("Resume")
  wait(3050ms)
  expect clock(tab) == "7:05:10"
  expect tab.texts(css("#score span")) == ["Foxes 0", "Herons 0", "Q1 9:55"]
}

test "the timeline draws each break where it has slid to" {
  tab = open_tab("/")
  tab.click("Force overtime")
  tab.click("Next break")
  expect tab.count(css("#printed .pod")) == 19 and tab.count(css("#actual .pod")) == 21
  expect tab.texts(css("#actual .game")) == ["Q1", "Q2", "Q3", "Q4", "OT"]

  // The last break was printed at 9:53:30, and is now 750 seconds later, on a scale of 12,600.
  expect tab.attribute(css("path.gone"), "d") == "M 10410 0 C 10410 1 11160 1 11160 2"
  expect tab.attribute(css(".pod.gone"), "style")?.contains("left: 88.57") == true
  expect tab.attribute(css("#playhead"), "style")?.contains("left: 0.71") == true
}

test "a spot's card gives its terms and its history" {
  tab = open_during_lagoon()
  tab.click("Cut to news")
  tab.click(css("#break-1 .trade-beds"))
  expect tab.texts(css("#standing")) == ["Aired in full at 7:01:30, and billed $4,250."]
  tab.click("Close")
  tab.click(css("#break-1 .trade-travel"))
  expect tab.texts(css("dialog dd")) == ["45 seconds", "$4,050", "7:00–8:00", "Tern Air"]
  expect tab.texts(css("dialog li"))
    == ["Sold for the 7:01 break", "7:02 · You cut away for news Cut off partway → 7:20"]
  expect tab.texts(css("#standing")) == ["In the 7:20 break."]
  tab.click("Close")
  expect tab.texts(css("#break-6 .replacement b")).has("Lagoon")
}

test "the clock waits while a card is open, and goes on when it's closed" {
  tab = open_tab("/")
  tab.click("Go on air")
  tab.click(css("#break-1 .trade-beds"))
  wait(5s)
  tab.press("escape")
  wait(1050ms)
  expect clock(tab) == "7:01:00"
}

test "the report has what aired, what was lost and what's owed" {
  set_time_limit(5m)
  tab = open_ruined_evening()
  expect lost_and_owed(tab) == ["$263,600", "80"]
  expect tab.texts(css(".sums dd")) == ["$267,850", "$4,250", "$0", "1"]
  expect tab.texts(css("tbody td"))[..3] == ["Tern Air", "60", "7:00–8:00"]
  tab.click("What aired")
  expect tab.texts(css("tbody td")) == [
    "7:01:30", "Pregame", "Doze", "Aired", "30 of 30", "$4,250",
    "7:02:00", "Pregame", "Lagoon", "Cut off", "10 of 45", "$0",
  ]
}

test "the tables and their downloads add up to the report's figures" {
  tab = open_tab("/")
  tab.click("Skip to 10:00")
  figures = tab.texts(css(".verdict dd"))
  (lost, billed, rebooked) = (total(figures[0..1]), total(figures[3..4]), total(figures[4..5]))
  expect lost > 0 and lost + billed == 267_850
  expect total(tab.texts(css("tbody tr"))) == lost and "{tab.count(css("tbody tr"))}" == figures[1]
  expect total(download_rows(tab)[1..].map(row => "${row[4]}")) == lost
  tab.click("What aired")
  rows = download_rows(tab)
  expect rows[1] == ["7:01:30 PM", "Pregame", "Doze", "30", "30", "Aired", "4250"]
  expect total(rows[1..].map(row => "${row[6]}")) == billed
  expect total(rows.filter(row => row[5] == "Replacement").map(row => "${row[6]}")) == rebooked
}

test "a replay is the same game, and is compared with leaving it alone" {
  set_time_limit(5m)
  tab = open_ruined_evening()
  verdict = tab.texts(css("#comparison"))
  result = tab.texts(css("#result"))
  expect result == ["Final after OT: Foxes 82, Herons 84"]
  tab.click("Replay this game")
  tab.click("Skip to 10:00")
  lost = total(tab.texts(css(".headline .danger")))
  expect tab.texts(css("#result")) == result
  expect verdict == [
    "Left alone, this game would have lost ${lost.with_commas()}. "
      + "Your calls cost ${(263_600 - lost).with_commas()} more.",
  ]
}

test "an evening plays to its end, and the next one waits to be started" {
  set_time_limit(120s)
  tab = open_tab("/")
  tab.click("Fast")
  tab.click("Go on air")
  wait(90s)
  expect clock(tab) == "10:00:00"
  tab.click("Next game")
  wait(1s)
  expect clock(tab) == "7:00:00" and tab.count(css(".entry")) == 0
  expect tab.texts(css("#sold")) == ["$252,200 sold"]
}

test "the control room and the report fit a phone" {
  tab = open_tab("/")
  tab.resize(360, 740)
  tab.click("Cut to news")
  expect not tab.overflows_horizontally(css("html"))
  tab.click("Skip to 10:00")
  expect not tab.overflows_horizontally(css("html"))
}

test "the keys work the desk, but not from behind a card" {
  tab = open_tab("/")
  for letter in ["b", "c", "o", "n"] { tab.press(letter) }
  done: List<Text> = [
    "You cut away for news",
    "You forced overtime",
    "You canceled the break on the air",
  ]
  expect tab.texts(css(".entry h3")) == done
  tab.press("p")
  expect tab.is_visible("Pause")
  tab.click(css("#break-1 .trade-beds"))
  tab.press("c")
  expect tab.texts(css(".entry h3")) == done
}

test "no order of clicks breaks the page" {
  set_time_limit(120s)
  open_tab("/").run_random_steps(80)
}

test "a break is drawn to scale" {
  tab = open_tab("/")
  expect tab.attribute(css("#break-1 .block:nth-child(2)"), "style") == "width: 37.5%;"
  expect tab.attribute(css("#break-8 .block:first-child"), "style") == "width: 20%;"
}

test "spots that air in a replacement break are counted as rebooked" {
  tab = open_tab("/")
  tab.click("Cancel the 7:11 break")
  (moved, stranded) = (tab.count(css(".move")), tab.count(css(".move .danger")))
  expect tab.texts(css("summary")) == ["{moved - stranded} rebooked, {stranded} left with no room"]

  // These are the dearest two minutes of the first two breaks.
  expect tab.texts(css("#break-1 .spot b")) == ["Doze", "Orbit", "Volta"]
  skip_breaks(tab, 2)
  expect tab.texts(css("#billed dd, #recovered dd")) == ["3 spots", "$14,100", "2 spots", "$9,850"]
  expect tab.attribute(css(".money-bar .billed"), "style") == "flex-grow: 4250;"
  expect tab.attribute(css(".money-bar .recovered"), "style") == "flex-grow: 9850;"
}

test "each team is shown with its own score" {
  tab = open_tab("/")
  skip_breaks(tab, 8)
  var same = Evening(6)
  for _ in 0..8 { same.advance_to_next_break() }
  tab.click("Cancel break")
  (away, home) = (same.game.away_score, same.game.home_score)
  expect away != home and tab.texts(css("#score span"))[..2] == ["Foxes {away}", "Herons {home}"]
}

test "an airing is owed for the last thing that happened to its spot" {
  set_time_limit(5m)
  tab = open_ruined_evening()
  reason = tab.texts(css("tbody td"))[3]
  tab.click(css("tbody tr:first-child button"))
  history = tab.texts(css("dialog li"))
  expect history[history.size - 1].ends_with("{reason} No room") and not history[1].contains(reason)
  expect tab.is_visible("Never aired in full. It isn't billed, and an airing is owed.")
}

// Returns false if the key doesn't bring the focus to the target.
fn reaches(tab: BrowserTab, key: Str, target: Str) -> Bool {
  for _ in 0..40 {
    tab.press(key)
    if tab.is_focused(target) { return true }
  }

  false
}

fn tooltip(tab: BrowserTab) -> List<Text> {
  wait(1s)
  tab.texts(css("[role=tooltip]"))
}

test "the keyboard can find out which promo is planned" {
  tab = open_tab("/")
  expect reaches(tab, "tab", css("#break-1 .promo", text: "Promo 20s"))
  expect tooltip(tab) == ["Promo: Pro Darts: The Final, 20s"]
}

test "the keyboard can find out when halftime has slid to" {
  tab = open_tab("/")
  tab.click("Cancel the 7:11 break")
  tab.focus("Skip to 10:00")
  expect reaches(tab, "tab", css("#actual .bar:first-child"))
  expect reaches(tab, "right", css("#actual [data-tip^='The Halftime Report']"))
  expect tooltip(tab) == ["The Halftime Report, 7:56:30"]
}

test "the keyboard can get to a log whose rows have no buttons, to scroll it" {
  set_time_limit(120s)
  tab = open_tab("/")

  // A break that slid past 10:00 would keep its Cancel all night, so this wins back some time.
  for _ in 0..19 { tab.press("c") }
  tab.click("Fast")
  tab.click("Cut to news")
  tab.click("Go on air")
  while tab.count(css(".break button")) > 0 {
    wait(if clock(tab) < "9:45:00" { 2s } else { 500ms })
    tab.press("n")
    tab.press("n")
  }

  tab.click("Pause")
  expect tab.count(css(".lost")) > 19
  tab.press_in(css(".entry:last-child summary"), "tab")
  expect tab.is_focused(css(".log ol"))
}

fn focused_tip(tab: BrowserTab) -> Text? {
  target = css("[data-tip]:focus")
  if tab.count(target) == 0 { return none }
  tab.attribute(target, "data-tip")
}

// Goes once round the page with Tab, and from each stop as far as the right arrow leads.
fn count_tips_by_keyboard(tab: BrowserTab, first_stop: Str) -> Int {
  var count = 0
  tab.focus(first_stop)
  loop {
    tab.press("tab")
    if tab.is_focused(first_stop) { return count }
    var last: Text? = none
    while focused_tip(tab) is some(tip) and last != tip {
      count += 1
      last = tip
      tab.press("right")
    }
  }
}

test "the keyboard reaches every tooltip, on both screens" {
  set_time_limit(5m)
  is_over = each(false, true)
  tab = open_tab("/")
  skip_breaks(tab, 17)
  for letter in ["c", "c", "o", "n"] { tab.press(letter) }
  expect [".promo", ".stoppage", ".gone", ".news"].all(kind => tab.count(css(kind)) > 0)
  if is_over { tab.click("Skip to 10:00") }
  tips = tab.count(css("[data-tip]"))
  expect count_tips_by_keyboard(tab, if is_over { "Next game" } else { "Resume" }) == tips
}

test "an airing that's owed is found by its price, as the table writes it" {
  tab = open_tab("/")
  tab.click("Skip to 10:00")
  expect search(tab, "$5,300") == ["Chirp 60 7:00–8:00 Its break was shortened $5,300"]
}

test "a spot that was cut off is found by its seconds, as the table writes them" {
  tab = open_tab("/")
  tab.click("Skip to 10:00")
  tab.click("What aired")

  // Each word is looked for by itself, and the second row has all three.
  expect search(tab, "58 of 60") == [
    "8:03:37 Q2 second break Lagoon Cut off 58 of 60 $0",
    "8:55:58 End of Q3 Doze Aired 30 of 30 $4,600",
  ]
}

// A row has to have every word of a search, so this tries all of its cells at once.
test "each row of each table is found by all that it shows" {
  set_time_limit(120s)
  tab = open_tab("/")
  tab.click("Skip to 10:00")
  tab.click(role(:tab, each("Airings owed", "What aired")))
  rows = tab.texts(css("tbody tr"))
  expect rows.size > 10
  for row in rows { expect search(tab, row).has(row) }
}

test "what aired can be filtered by outcome, and sorted by the amount billed" {
  tab = open_tab("/")
  tab.click("Skip to 10:00")
  tab.click("What aired")
  tab.click(role(:button, "Billed"))
  tab.click(role(:button, "Billed"))
  expect tab.texts(css("tbody tr"))[0].ends_with("Tern Air Replacement 60 of 60 $8,400")
  tab.click("Filter by Outcome")
  tab.click(role(:checkbox, "Cut off"))
  expect tab.texts(css("tbody .badge")) == List.filled(5, Text("Cut off"))
}

test "restoring a break puts the log back as it was" {
  tab = open_tab("/")
  skip_breaks(tab, 3)
  expect clock(tab) == "7:14:35" and at_risk(tab) == 0
  before = whole_log(tab)
  tab.click("Cancel the 8:27 break")
  expect at_risk(tab) == 4250
  tab.click("Restore the 8:27 break")
  expect at_risk(tab) == 0 and whole_log(tab) == before
  expect tab.texts(css(".entry:first-child .move")) == [
    "Anvil :20 Returned to its booked break → 7:22",
    "Bison :30 Returned to its booked break → 7:22",
    "Bison :30 Returned to its booked break → 8:27",
    "Chirp :45 Returned to its booked break → 8:27",
    "Fizzo :30 Returned to its booked break → 8:27",
    "Nonna's :15 Returned to its booked break → 8:44",
    "Nimbus :15 The earlier log was put back → 8:27",
    "Klix :20 Room opened up → 7:22",
    "Wobble :20 Room opened up → 7:31",
  ]
}

test "a call that was taken back makes no difference to the night" {
  tab = open_tab("/")
  tab.click("Cancel the 7:29 break")
  tab.click("Restore the 7:29 break")
  tab.click("Skip to 10:00")
  expect lost_and_owed(tab) == ["$28,500", "11"]
  expect tab.texts(css("#comparison"))[0].ends_with("Your calls made no difference.")
}

test "two calls can be taken back in the order that they were made" {
  tab = open_tab("/")
  skip_breaks(tab, 3)
  expect clock(tab) == "7:14:35" and at_risk(tab) == 0
  before = whole_log(tab)
  tab.click("Cancel the 8:27 break")
  tab.click("Cancel the 7:40 break")
  expect at_risk(tab) == 12_500
  tab.click("Restore the 8:25 break")
  tab.click("Restore the 7:40 break")
  expect at_risk(tab) == 0 and whole_log(tab) == before
  expect tab.texts(css(".entry.yours h3")) == [
    "You restored the 7:40 break",
    "You restored the 8:25 break",
    "You canceled the 7:40 break",
    "You canceled the 8:27 break",
  ]
}

test "ending the news puts the log back, at once or after 30 seconds" {
  set_time_limit(120s)
  tab = open_tab("/")
  while clock(tab) < "7:35:00" { tab.click("Next break") }
  tab.click("Fast")
  run_until(tab, "7:39:00")
  before = whole_log(tab)
  expect at_risk(tab) == 1850
  tab.click("Cut to news")
  expect at_risk(tab) == 11_950
  if each(false, true) {
    tab.click("Normal")
    tab.click("Resume")
    wait(550ms)
    tab.click("Pause")
  }

  tab.click("End the news")
  expect at_risk(tab) == 1850 and whole_log(tab) == before
}

test "ending the news doesn't undo a break that it cut short" {
  tab = open_during_lagoon()
  tab.click("Cut to news")
  tab.click("End the news")
  expect tab.texts(css("#break-1 .summary")) == ["Ran 0:40 of 2:00 · $4,250 billed"]
  expect at_risk(tab) == 2000
}

fn finish_and_download(tab: BrowserTab) -> List<List<List<Text>>> {
  if tab.is_visible("Skip to 10:00") { tab.click("Skip to 10:00") }
  owed = download_rows(tab)
  tab.click(role(:tab, "What aired"))
  [owed, download_rows(tab)]
}

test "a reload brings back the same second, paused, and the night ends as it would have" {
  set_time_limit(120s)
  tab = open_during_lagoon()
  tab.click("Cut to news")
  before = tab.screen()
  tab.reload()
  wait(2s)
  expect tab.screen() == before
  expect clock(tab) == "7:02:10" and tab.is_visible("Resume")
  expect tab.texts(css("#hint-news")) == ["Runs until 7:12"]
  expect tab.texts(css("#billed dd")) == ["1 spot", "$4,250"] and at_risk(tab) == 5950
  steady = open_during_lagoon(browser: "another")
  steady.click("Cut to news")
  expect finish_and_download(tab) == finish_and_download(steady)
}

test "a tab that's closed while the clock runs comes back at the second that it had reached" {
  tab = open_tab("/")
  tab.click("Go on air")
  wait(1050ms)
  tab.close()
  again = open_tab("/")
  wait(1s)
  expect clock(again) == "7:01:00" and again.is_visible("Resume")
}

test "a call that was made before a reload can be taken back" {
  tab = open_tab("/")
  skip_breaks(tab, 3)
  expect clock(tab) == "7:14:35" and at_risk(tab) == 0
  before = whole_log(tab)
  tab.click("Cancel the 8:27 break")
  tab.reload()
  expect at_risk(tab) == 4250
  tab.click("Restore the 8:27 break")
  expect at_risk(tab) == 0 and whole_log(tab) == before
}

test "the report is kept until the next game replaces it, and nonsense opens the first game" {
  set_time_limit(120s)
  tab = open_tab("/")
  tab.click("Skip to 10:00")
  downloads = finish_and_download(tab)
  tab.reload()
  expect lost_and_owed(tab) == ["$28,500", "11"]
  expect finish_and_download(tab) == downloads
  tab.click("Next game")
  tab.reload()
  expect clock(tab) == "7:00:00" and tab.texts(css("#sold")) == ["$252,200 sold"]
  tab.store(:local, "evening", "nonsense")
  tab.reload()
  expect clock(tab) == "7:00:00" and tab.texts(css("#sold")) == ["$267,850 sold"]
}

test "a replay replaces what's kept" {
  tab = open_tab("/")
  tab.click("Cut to news")
  tab.click("Skip to 10:00")
  tab.click("Replay this game")
  tab.reload()
  expect clock(tab) == "7:00:00" and tab.count(css(".entry")) == 0
  expect tab.texts(css("#sold")) == ["$267,850 sold"]
}

test "two tabs run side by side, and the one that changed last is kept" {
  (one, other) = (open_tab("/"), open_tab("/"))
  other.click("Cut to news")
  one.click("Go on air")
  other.click("Slow")
  other.click("Go on air")
  wait(550ms)
  one.click("Pause")
  wait(500ms)
  expect (clock(one), clock(other)) == ("7:00:30", "7:00:30")
  other.click("Pause")
  expect one.count(css(".entry")) == 0 and other.count(css(".entry")) == 1
  expect open_tab("/").texts(css(".entry h3")) == ["You cut away for news"]
  one.click("Force overtime")
  other.reload()
  expect other.texts(css(".entry h3")) == ["You forced overtime"]
}

test "a tab that changes nothing leaves another tab's evening kept" {
  set_time_limit(120s)
  (idle, finished, busy) = (open_tab("/"), open_tab("/"), open_tab("/"))
  idle.click("Force overtime")
  finished.click("Skip to 10:00")
  busy.click("Next break")
  idle.click("Fast")
  idle.press("o")
  idle.click(css("#break-1 .trade-beds"))
  for letter in ["b", "n", "p"] { finished.press(letter) }
  wait(1s)
  idle.close()
  finished.close()
  busy.reload()
  expect clock(busy) == "7:01:30" and busy.count(css(".entry")) == 0
}

test "if the browser won't save, the page goes on, and says so until it will" {
  warning = "This browser won't save, so the evening isn't being kept."
  tab = open_blank_tab()
  tab.set_storage_full(true)
  tab.visit("/")
  tab.click("Next break")
  tab.click("Cut to news")
  expect clock(tab) == "7:01:30" and tab.count(css(".entry")) == 1
  expect tab.is_visible(warning) and tab.count(role(:alert)) == 0
  tab.set_storage_full(false)
  tab.click("End the news")
  expect not tab.is_visible(warning)
  tab.reload()
  expect clock(tab) == "7:01:30" and tab.count(css(".entry")) == 2
}

test "a spot that a call left with no room for a while is owed for the reason that it had before" {
  set_time_limit(120s)
  tab = open_tab("/")
  skip_breaks(tab, 10)
  expect clock(tab) == "8:11:15"
  tab.click("Cancel the 8:40 break")
  tab.click("Restore the 8:40 break")
  expect tab.texts(css(".entry:first-child .move"))
    .has("Bison :60 The earlier log was put back No room")
  tab.click("Skip to 10:00")
  alone = open_tab("/", browser: "another")
  alone.click("Skip to 10:00")
  expect tab.texts(css("tbody tr")) == alone.texts(css("tbody tr"))
  expect download_rows(tab) == download_rows(alone)
  expect search(tab, "Bison $3,700") == ["Bison 60 7:00–10:00 Outbid for its place $3,700"]
  tab.click(css("tbody button"))
  expect tab.texts(css("dialog li")).last()?.ends_with("The earlier log was put back No room")
    == true
}

test "standing by takes a break in the replay review, with spots from after the game" {
  tab = open_in_first_standby()
  expect clock(tab) == "7:10:48"
  expect on_air(tab)
    == ["7:10:48", "Standby break", "On air · 0:00 of 2:00 · $0 billed", "Zippy", "Bison", "Fizzo"]
  expect tab.texts(css(".entry.yours h3"))
    == ["You took a standby break of 2:00", "You stood by for a stoppage"]
  expect tab.texts(css(".entry:first-child .move")).sorted() == [
    "Bison :60 Pulled forward to a standby break → 7:10",
    "Fizzo :30 Pulled forward to a standby break → 7:10",
    "Zippy :30 Pulled forward to a standby break → 7:10",
  ]
  expect tab.texts(css("#standby b, #hint-standby")) == ["Stand by", "2 breaks left"]
  expect tab.texts(css(".on-air + .break time")) == ["7:14:35"]
  expect tab.count(css("#actual .pod[data-tip='Standby break, 7:10:48']")) == 1
  expect tab.count(css("#actual .stoppage[data-tip='Replay review, 7:10:38']")) == 1
  tab.click("Skip to 10:00")
  expect lost_and_owed(tab) == ["$21,550", "9"]
  tab.click(role(:tab, "What aired"))
  expect download_rows(tab).filter(row => row[1] == "Standby break") == [
    ["7:10:48 PM", "Standby break", "Zippy", "30", "30", "Replacement", "2200"],
    ["7:11:18 PM", "Standby break", "Bison", "60", "60", "Replacement", "3700"],
    ["7:12:18 PM", "Standby break", "Fizzo", "30", "30", "Replacement", "1700"],
  ]
}

fn other_break_times(tab: BrowserTab) -> List<Text?> {
  bars = tab.count(css("#actual .bar"))
  List
    .filled_by(bars, i => css("#actual-bar-{i}.pod:not(.gone):not([data-tip^='Standby'])"))
    .filter(bar => tab.count(bar) == 1)
    .map(bar => tab.attribute(bar, "data-tip"))
}

test "three standby breaks are all that an evening gets, and they move no other" {
  set_time_limit(120s)
  tab = open_in_first_standby()
  tab.click("Stand by")
  skip_breaks(tab, 3)
  expect on_air(tab)
    == ["7:26:41", "Standby break", "On air · 0:00 of 1:15 · $0 billed", "Zippy", "Promo 15s"]
  expect tab.texts(css("#hint-standby")) == ["1 break left"]
  tab.click("Stand by")
  tab.click("Next break")
  expect on_air(tab)[..3] == ["7:30:57", "Standby break", "On air · 0:00 of 2:00 · $0 billed"]
  expect tab.is_disabled("Stand by") and tab.texts(css("#hint-standby")) == ["None left tonight"]
  tab.click("Skip to 10:00")
  expect lost_and_owed(tab) == ["$12,800", "4"]
  expect tab.texts(css("#comparison"))
    == ["Left alone, this game would have lost $28,500. Your calls saved $15,700."]
  alone = open_tab("/", browser: "another")
  alone.click("Skip to 10:00")
  expect other_break_times(tab).size == 21 and other_break_times(tab) == other_break_times(alone)
}

test "canceling a standby break on the air goes back to the stoppage, and wins no time" {
  set_time_limit(120s)
  tab = open_in_first_standby()
  run_until(tab, "7:11:28")
  tab.click("Cancel break")
  expect tab.texts(css(".break:first-child .summary")) == ["Ran 0:40 of 2:00 · $2,200 billed"]
  expect tab.texts(css(".move")).any(move => move.starts_with("Bison :60 Cut off partway"))
  expect tab.texts(css("#billed dd")) == ["4 spots", "$12,200"]
  expect tab.texts(css(".caption, #hint-standby")) == ["Replay review", "2 breaks left"]
  run_until(tab, "7:13:04")
  expect clock(tab) == "7:13:04" and tab.texts(css(".caption")) == ["Replay review"]
  tab.click("Slow")
  run_until(tab, "7:13:05")
  expect tab.count(css(".caption")) == 0
  tab.click("Next break")
  expect clock(tab) == "7:14:35"
}

test "a standby break can be added at once, and taken back after a reload" {
  set_time_limit(120s)
  tab = open_tab("/")
  skip_breaks(tab, 4)
  tab.click("Fast")
  run_until(tab, "7:31:00")
  before = whole_log(tab)
  expect tab.texts(css(".caption")) == ["Injury on the floor"] and at_risk(tab) == 1850
  tab.click("Stand by")
  row = ".break:nth-child(2)"
  expect clock(tab) == "7:31:03"
    and tab.texts(css("{row} time, {row} h3, {row} .spot b"))
      == ["7:31:13", "Standby break", "Bison", "Fizzo", "Nonna's"]
  expect tab.texts(css("{row} .summary"))[0].starts_with("1:45 spots + 0:15 promos = 2:00")
  expect at_risk(tab) == 0
  added = whole_log(tab)
  tab.reload()
  expect whole_log(tab) == added
  tab.click("Cancel break")
  canceled = whole_log(tab)
  expect canceled[1] == "7:31:13 Standby break extra Canceled Restore"
  expect canceled[..1] + canceled[2..] == before and at_risk(tab) == 1850
  expect tab.texts(css("#standby b, #hint-standby")) == ["Stand by", "3 breaks left"]
  tab.click("Stand by")
  expect whole_log(tab) == canceled and tab.is_visible("Stand down")
  tab.click("Restore the 7:31 break")
  expect whole_log(tab) == added
}

test "standing by lasts through a reload, and through a stoppage that's too short" {
  tab = open_tab("/")
  skip_breaks(tab, 5)
  expect clock(tab) == "7:36:28"
  tab.click("Stand by")
  tab.reload()
  expect tab.texts(css("#standby b")) == ["Stand down"]
  tab.click("Next break")
  expect on_air(tab)[..3] == ["7:43:22", "Standby break", "On air · 0:00 of 1:00 · $0 billed"]
  expect tab.is_visible("Free throws (+0:46)")
  expect tab.texts(css(".entry h3"))[1].ends_with("(+1:22)")
  tab.reload()
  expect tab.texts(css("#standby b, #hint-standby")) == ["Stand by", "2 breaks left"]
}

test "a standby break that spans 9:00 takes only spots that may air on both sides of it" {
  set_time_limit(120s)
  tab = open_tab("/")
  skip_breaks(tab, 13)
  expect clock(tab) == "8:43:37"
  tab.click("Stand by")
  while tab.is_visible("Stand down") { tab.click("Next break") }
  expect on_air(tab)
    == ["8:59:34", "Standby break", "On air · 0:00 of 2:00 · $0 billed", "Bison", "Fizzo", "Tundra"]
  expect at_risk(tab) == 17_250
  expect tab.texts(css(".bumped")).any(it => it.starts_with("Hops :60 9:00–10:00"))
  tab.click("Skip to 10:00")
  expect lost_and_owed(tab) == ["$20,650", "7"]
}

test "standing by and then down, with the key, makes no difference to the night" {
  tab = open_tab("/")
  for _ in 0..2 { tab.press("s") }
  expect tab.texts(css(".entry.yours h3")) == ["You stood down", "You stood by for a stoppage"]
  tab.click("Skip to 10:00")
  expect lost_and_owed(tab) == ["$28,500", "11"]
  expect tab.count(css("[data-tip^='Standby break']")) == 0
}

test "after the final buzzer, the button says why it's disabled" {
  set_time_limit(120s)
  tab = open_tab("/")
  while not tab.is_disabled("Stand by") { tab.click("Next break") }
  expect tab.texts(css("#hint-standby")) == ["The game is over"]
}

test "the desk's four buttons fit a small phone" {
  tab = open_in_first_standby()
  tab.resize(320, 640)
  expect not tab.overflows_horizontally(css("html"))
  for id in ["overtime", "cancel", "news", "standby"] {
    expect not tab.overflows_horizontally(css("#{id}"))
  }
}

test "adding 30 seconds slides the evening, and moves no spot without cause" {
  tab = open_tab("/")
  spots = tab.texts(css(".spot b"))
  expect tab.texts(css("#break-8 time")) == ["7:29:00"]
  expect in_break(tab, "7:20:20", row_buttons) == ["Add :30", "Cancel"]
  tab.click("Add 30 seconds to the 7:20 break")
  expect in_break(tab, "7:20:20", ".summary") == ["2:00 spots + 0:30 promos = 2:30 · $13,250"]
  expect tab.texts(css(".spot b")) == spots and tab.count(css(".move")) == 0
  expect tab.texts(css("#break-8 time")) == ["7:29:30"]
  expect tab.is_focused("Take 30 seconds off the 7:20 break")
  tab.click("Skip to 10:00")
  expect lost_and_owed(tab) == ["$22,700", "9"]
  expect tab.texts(css("#comparison"))[0]
    .starts_with("Left alone, this game would have lost $28,500")
  expect tab.count(css("#actual .pod[data-tip='Q1 second break, 7:22:39']")) == 1
}

test "a longer break takes a spot from another, whose place goes to a bumped one" {
  tab = open_tab("/")
  skip_breaks(tab, 13)
  expect clock(tab) == "8:43:37" and at_risk(tab) == 15_550
  expect in_break(tab, "8:43:37", row_buttons) == ["Cancel"]
  tab.click("Add 30 seconds to the 8:52 break")
  expect in_break(tab, "8:52:17", ".summary") == ["2:55 spots + 0:05 promos = 3:00 · $22,700"]
  expect tab.texts(css(".entry:first-child .move"))
    == ["Stride :30 Made way for another spot → 8:52", "Fizzo :30 Room opened up → 9:10"]
  expect in_break(tab, "9:10:37", ".spot b").has("Fizzo") and at_risk(tab) == 13_850
  tab.click("Skip to 10:00")
  expect lost_and_owed(tab) == ["$24,100", "11"]
}

test "the time can be dropped after a reload, which puts every row back" {
  tab = open_tab("/")
  skip_breaks(tab, 13)
  before = whole_log(tab)
  tab.click("Add 30 seconds to the 8:52 break")
  tab.reload()
  expect at_risk(tab) == 13_850
  tab.click("Take 30 seconds off the 8:52 break")
  expect whole_log(tab) == before and at_risk(tab) == 15_550
  expect tab.texts(css(".entry.yours h3"))
    == ["You took 30 seconds off the 8:52 break", "You added 30 seconds to the 8:52 break"]
  tab.click("Skip to 10:00")
  expect lost_and_owed(tab) == ["$28,500", "11"]
}

test "a canceled break offers only Restore, and comes back with its extra time" {
  tab = open_tab("/")
  skip_breaks(tab, 13)
  tab.click("Add 30 seconds to the 8:52 break")
  tab.click("Cancel the 8:52 break")
  expect in_break(tab, "8:52:17", row_buttons) == ["Restore"]
  tab.click("Restore the 8:52 break")
  expect in_break(tab, "8:52:17", ".summary")[0].contains("= 3:00") and at_risk(tab) == 13_850
  expect in_break(tab, "8:52:17", row_buttons) == ["Drop :30", "Cancel"]
}

test "a break can't be lengthened past 10:00, but it can push a later one there" {
  tab = open_tab("/")
  skip_breaks(tab, 14)
  expect clock(tab) == "8:55:38" and at_risk(tab) == 15_550
  expect in_break(tab, "9:57:08", ".summary")[0].contains("= 2:30")
  expect tab.is_disabled("Add 30 seconds to the 9:57 break")
  tab.click("Add 30 seconds to the 9:04 break")
  expect in_break(tab, "9:57:38", ".summary") == ["Runs past 10:00"] and at_risk(tab) == 21_800
  expect in_break(tab, "9:57:38", row_buttons) == ["Cancel"]
}

test "dropping the time saves a break that has slid past 10:00" {
  tab = open_tab("/")
  skip_breaks(tab, 13)
  tab.click("Add 30 seconds to the 9:53 break")
  tab.click("Next break")
  expect in_break(tab, "9:57:08", ".summary") == ["Runs past 10:00"]
  expect in_break(tab, "9:57:08", row_buttons) == ["Drop :30", "Cancel"]
  tab.click("Take 30 seconds off the 9:57 break")
  expect in_break(tab, "9:57:08", ".summary")[0].contains("= 2:30")
  expect tab.is_disabled("Add 30 seconds to the 9:57 break")
}

test "the time can be dropped from a break that falls in the news" {
  tab = open_tab("/")
  before = whole_log(tab)
  tab.click("Add 30 seconds to the 7:01 break")
  tab.click("Cut to news")
  expect in_break(tab, "7:01:30", ".summary") == ["Lost to news"]
  tab.click("Take 30 seconds off the 7:01 break")
  expect in_break(tab, "7:01:30", row_buttons) == ["Cancel"]
  tab.click("End the news")
  expect whole_log(tab) == before
}

test "the officials go by the longer length" {
  is_added = each(false, true)
  tab = open_tab("/")
  if is_added { tab.click("Add 30 seconds to the 7:11 break") }
  skip_breaks(tab, 3)
  length = if is_added { "1:45" } else { "1:24" }
  expect clock(tab) == "7:14:35" and on_air(tab)[2] == "On air · 0:00 of {length} · $0 billed"
  expect tab.texts(css(".entry h3"))[0] == "Officials trim the break to {length}"
  expect tab.texts(css(".on-air + .break time")) == [if is_added { "7:23:00" } else { "7:22:39" }]
}

test "30 seconds on the last break saves a spot that would be owed" {
  tab = open_tab("/")
  skip_breaks(tab, 20)
  expect clock(tab) == "9:44:14"
  tab.click("Add 30 seconds to the 9:54 break")
  expect tab.texts(css(".entry:first-child .move")) == ["Tundra :30 Room opened up → 9:54"]
  expect tab.count(css(".on-air + .break [data-tip^='Tundra :30'][data-tip*='$1,900']")) == 1
  expect tab.count(css(".on-air + .break .promo")) == 0
  tab.click("Skip to 10:00")
  expect lost_and_owed(tab) == ["$26,600", "10"]
}

test "a standby break takes 30 seconds from a long stoppage, and no other break moves" {
  set_time_limit(120s)
  tab = open_tab("/")
  skip_breaks(tab, 4)
  tab.click("Fast")
  run_until(tab, "7:31:00")
  tab.click("Stand by")
  times = tab.texts(css(".break time, #overrun"))
  tab.click("Add 30 seconds to the 7:31 break")
  expect in_break(tab, "7:31:13", ".summary")[0].contains("= 2:30")
  expect tab.texts(css(".break time, #overrun")) == times
}

test "a row's name, summary and buttons keep clear of each other at any width" {
  set_time_limit(120s)
  tab = open_tab("/")
  skip_breaks(tab, 13)
  tab.click("Add 30 seconds to the 9:10 break")
  for width in [320, 390, 420, 640, 800, 1200, 1366] {
    tab.resize(width, 768)
    expect not tab.overflows_horizontally(css("html"))
    expect not tab.overflows_horizontally(css(".log ol"))
    boxes = [".name", ".summary", ".extra-time", ".cancel"].map(
      part => tab.bounding_box(css(".break:has(.added) {part}"))
    )
    for i, one in boxes {
      for other in boxes[..i] {
        expect one.x >= other.x + other.width - 1.0
          or one.y >= other.y + other.height - 1.0
          or other.y >= one.y + one.height - 1.0
      }
    }
  }
}

test "a break that's restored into the news can be canceled again, even after a reload" {
  set_time_limit(120s)
  tab = open_tab("/")
  tab.click("Cancel the 7:01 break")
  tab.click("Cut to news")
  before = whole_log(tab)
  expect at_risk(tab) == 9000
  tab.click("Restore the 7:01 break")
  expect in_break(tab, "7:01:30", ".summary") == ["Lost to news"] and at_risk(tab) == 4050
  expect in_break(tab, "7:01:30", row_buttons) == ["Cancel"]
  tab.reload()
  tab.click("Cancel the 7:01 break")
  expect whole_log(tab) == before and at_risk(tab) == 9000
  tab.click("Skip to 10:00")
  expect lost_and_owed(tab) == ["$32,350", "12"]
}

test "the desk and its key pass over a break that's lost to news, though its row has Cancel" {
  set_time_limit(120s)
  tab = open_tab("/")
  tab.click("Cut to news")
  if each(false, true) { tab.press("c") } else { tab.click("Cancel break") }
  expect in_break(tab, "7:11:40", ".summary") == ["Canceled"]
  expect in_break(tab, "7:01:30", ".summary") == ["Lost to news"]
  expect in_break(tab, "7:01:30", row_buttons) == ["Cancel"]
}

test "a break that's restored past 10:00 can be canceled again, which wins back its time" {
  set_time_limit(120s)
  tab = open_tab("/")
  skip_breaks(tab, 14)
  tab.click("Cancel the 9:57 break")
  tab.click("Add 30 seconds to the 9:04 break")
  before = whole_log(tab)
  tab.click("Restore the 9:57 break")
  expect in_break(tab, "9:57:38", ".summary") == ["Runs past 10:00"]
  expect in_break(tab, "9:57:38", "+ .break time") == ["10:07:08"]
  expect in_break(tab, "9:57:38", row_buttons) == ["Cancel"]
  tab.click("Cancel the 9:57 break")
  expect in_break(tab, "9:57:38", "+ .break time") == ["10:04:38"]
  expect whole_log(tab) == before and at_risk(tab) == 21_650
}

// Why this spot is owed, which the report and its download have to agree on.
fn reason_owed(tab: BrowserTab, brand: Str, length: Int, price: Int) -> Text {
  rows =
    download_rows(tab).filter(row => (row[0], row[1], row[4]) == (brand, "{length}", "{price}"))
  [row] = rows else panic("{rows.size} such spots are owed")
  expect tab.texts(css("tbody tr")).has("{brand} {length} {row[2]} {row[3]} ${price.with_commas()}")
  row[3]
}

test "an airing isn't owed for a canceled break that was restored, and ran without it" {
  set_time_limit(120s)
  tab = open_tab("/")
  skip_breaks(tab, 19)
  expect clock(tab) == "9:36:24"
  tab.click("Cancel the 9:54 break")
  tab.click("Next break")
  tab.click("Restore the 9:54 break")
  tab.click("Skip to 10:00")
  expect lost_and_owed(tab) == ["$28,650", "10"]
  expect reason_owed(tab, "Zippy", 60, 3950) == "Its break came back without it"
  expect reason_owed(tab, "Tundra", 30, 1400) == "Its break ran past 10:00"

  // Its card and the list of changes keep the move as it was given.
  expect search(tab, "Zippy $3,950").size == 1
  tab.click(css("tbody button"))
  expect tab.texts(css("dialog li")).last()
    == "9:36 · You canceled the 9:54 break Its break was canceled No room"
  tab.click("Close")
  tab.click(role(:tab, "What moved"))
  tab.click(css(".entry.yours:not(:has(~ .yours)) summary"))
  expect tab.texts(css(".yours .move")).has("Zippy :60 Its break was canceled No room")
}

test "it is if that break is never restored" {
  set_time_limit(120s)
  tab = open_tab("/")
  skip_breaks(tab, 19)
  tab.click("Cancel the 9:54 break")
  tab.click("Skip to 10:00")
  expect lost_and_owed(tab)[0] == "$38,850"
  expect reason_owed(tab, "Zippy", 60, 3950) == "Its break was canceled"
}

test "nor is one owed for a break that slid past 10:00, and then slid back" {
  set_time_limit(120s)
  expect reason_owed(open_game(52, time: 10_800), "Hops", 60, 2700)
    == "Its break came back without it"
}

// Opens the change with this headline, if it's closed, and returns its moves.
fn moves_in(tab: BrowserTab, headline: Str) -> List<Text> {
  index = tab.texts(css(".entry h3")).find(headline) else panic("no change says {headline}")
  entry = ".entry:nth-child({index + 1})"
  if tab.count(css("{entry} details[open]")) == 0 { tab.click(css("{entry} summary")) }
  tab.texts(css("{entry} .move"))
}

test "a spot that puts others out of a full break says that it took their place" {
  set_time_limit(120s)
  tab = open_game(1, time: 8600)
  expect moves_in(tab, "Play restarts 24 seconds early") == [
    "Orbit :30 Cut off partway → 9:31",
    "Nimbus :15 Its break ended early → 9:31",
    "Bison :30 Outbid for its place No room",
    "Tundra :30 Outbid for its place No room",
    "Bison :15 Outbid for its place No room",
    "Nimbus :20 Outbid for its place No room",
    "Hops :15 Made way for another spot → 9:52",
    "Volta :45 Took another spot's place → 9:52",
  ]
  tab.click("Skip to 10:00")
  expect lost_and_owed(tab) == ["$28,500", "11"]
  expect download_rows(tab)[1..].map(row => "{row[0]} :{row[1]} {row[3]}") == [
    "Chirp :60 Its break was shortened",
    "Bison :60 Outbid for its place",
    "Hops :60 Outbid for its place",
    "Anvil :60 Outbid for its place",
    "Volta :45 Cut off partway",
    "Bison :30 Outbid for its place",
    "Tundra :30 Outbid for its place",
    "Fizzo :30 Outbid for its place",
    "Nimbus :20 Outbid for its place",
    "Tundra :30 Its break ran past 10:00",
    "Bison :15 Outbid for its place",
  ]
}

test "a spot doesn't say that it made way if only a promo took its seconds" {
  set_time_limit(120s)
  tab = open_tab("/")
  skip_breaks(tab, 3)
  expect clock(tab) == "7:14:35" and at_risk(tab) == 0
  tab.click("Cut to news")
  tab.click("Add 30 seconds to the 7:31 break")
  expect moves_in(tab, "You added 30 seconds to the 7:31 break") == [
    "Anvil :15 Lost its place in a reshuffle → 8:27",
    "Stride :15 Returned to its booked break → 7:31",
    "Koko :15 Room opened up → 7:31",
  ]
  expect at_risk(tab) == 9600
  row = tab.texts(css(".break time")).find_where(it => it.starts_with("8:27"))
    else panic("it's there")
  tab.click(css(".break:nth-child({row + 1}) [data-tip^='Anvil :15']"))
  expect tab.texts(css("dialog li")).last()
    == "7:14 · You added 30 seconds to the 7:31 break Lost its place in a reshuffle → 8:27"
}

test "nor does it after a single call" {
  set_time_limit(120s)
  tab = open_game(6)
  skip_breaks(tab, 3)
  expect clock(tab) == "7:24:53"
  tab.click("Cancel the 9:39 break")
  expect moves_in(tab, "You canceled the 9:39 break").filter(it => it.starts_with("Orbit :15")) == [
    "Orbit :15 Its break was canceled → 9:55",
    "Orbit :15 Made way for another spot → 7:50",
    "Orbit :15 Lost its place in a reshuffle → 7:59",
  ]
  expect at_risk(tab) == 1750
}

test "a spot isn't outbid at its own price" {
  set_time_limit(120s)
  tab = open_game(26)
  skip_breaks(tab, 11)
  expect clock(tab) == "8:13:57" and at_risk(tab) == 2700
  expect moves_in(tab, "Foxes timeout, an extra break (+1:14)") == [
    "Zippy :30 Lost its place in a reshuffle No room",
    "Zippy :30 Took another spot's place → 9:07",
    "Fizzo :30 Room opened up → 8:13",
    "Anvil :15 Room opened up → 8:13",
    "Doze :20 Room opened up → 8:13",
  ]
}
