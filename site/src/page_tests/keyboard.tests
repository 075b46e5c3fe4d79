// What can be reached without a mouse.
import test_tabs { BrowserTab, css, open_tab, wait }
import ./helpers { clock, skip_breaks }

with test_tabs

// Returns false if the key doesn't bring the focus to the target.
fn reaches(tab: BrowserTab, key: Str, target: Str) -> Bool {
  for _ in 0..40 {
    tab.press(key)
    if tab.is_focused(target) { return true }
  }

  false
}

fn tooltip(tab: BrowserTab) -> List<Text> {
  wait(1s)
  tab.texts(css("[role=tooltip]"))
}

fn focused_tip(tab: BrowserTab) -> Text? {
  target = css("[data-tip]:focus")
  if tab.count(target) == 0 { return none }
  tab.attribute(target, "data-tip")
}

// Goes once round the page with Tab, and from each stop as far as the right arrow leads.
fn count_tips_by_keyboard(tab: BrowserTab, first_stop: Str) -> Int {
  var count = 0
  tab.focus(first_stop)
  loop {
    tab.press("tab")
    if tab.is_focused(first_stop) { return count }
    var last: Text? = none
    while focused_tip(tab) is some(tip) and last != tip {
      count += 1
      last = tip
      tab.press("right")
    }
  }
}

test "the keyboard can find out which promo is planned" {
  tab = open_tab("/")
  expect reaches(tab, "tab", css("#break-1 .promo", text: "Promo 20s"))
  expect tooltip(tab) == ["Promo: Pro Darts: The Final, 20s"]
}

test "the keyboard can find out when halftime has slid to" {
  tab = open_tab("/")
  tab.click("Cancel the 7:11 break")
  tab.focus("Skip to 10:00")
  expect reaches(tab, "tab", css("#actual .bar:first-child"))
  expect reaches(tab, "right", css("#actual [data-tip^='The Halftime Report']"))
  expect tooltip(tab) == ["The Halftime Report, 7:56:30"]
}

test "the keyboard can get to a log whose rows have no buttons, to scroll it" {
  set_time_limit(120s)
  tab = open_tab("/")

  // A break that slid past 10:00 would keep its Cancel all night, so this wins back some time.
  for _ in 0..19 { tab.press("c") }
  tab.click("Fast")
  tab.click("Cut to news")
  tab.click("Go on air")
  while tab.count(css(".break button")) > 0 {
    wait(if clock(tab) < "9:45:00" { 2s } else { 500ms })
    tab.press("n")
    tab.press("n")
  }

  tab.click("Pause")
  expect tab.count(css(".lost")) > 19
  tab.press_in(css(".entry:last-child summary"), "tab")
  expect tab.is_focused(css(".log ol"))
}

test "the keyboard reaches every tooltip, on both screens" {
  set_time_limit(5m)
  is_over = each(false, true)
  tab = open_tab("/")
  skip_breaks(tab, 17)
  for letter in ["c", "c", "o", "n"] { tab.press(letter) }
  expect [".promo", ".stoppage", ".gone", ".news"].all(kind => tab.count(css(kind)) > 0)
  if is_over { tab.click("Skip to 10:00") }
  tips = tab.count(css("[data-tip]"))
  expect count_tips_by_keyboard(tab, if is_over { "Next game" } else { "Resume" }) == tips
}
