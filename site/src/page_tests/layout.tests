// The page on narrow screens.
import test_tabs { css, open_tab }
import ./helpers { open_in_first_standby, skip_breaks }

with test_tabs

test "the control room and the report fit a phone" {
  tab = open_tab("/")
  tab.resize(360, 740)
  tab.click("Cut to news")
  expect not tab.overflows_horizontally(css("html"))
  tab.click("Skip to 10:00")
  expect not tab.overflows_horizontally(css("html"))
}

test "the desk's four buttons fit a small phone" {
  tab = open_in_first_standby()
  tab.resize(320, 640)
  expect not tab.overflows_horizontally(css("html"))
  for id in ["overtime", "cancel", "news", "standby"] {
    expect not tab.overflows_horizontally(css("#{id}"))
  }
}

test "a row's name, summary and buttons keep clear of each other at any width" {
  set_time_limit(120s)
  tab = open_tab("/")
  skip_breaks(tab, 13)
  tab.click("Add 30 seconds to the 9:10 break")
  for width in [320, 390, 420, 640, 800, 1200, 1366] {
    tab.resize(width, 768)
    expect not tab.overflows_horizontally(css("html"))
    expect not tab.overflows_horizontally(css(".log ol"))
    boxes = [".name", ".summary", ".extra-time", ".cancel"].map(
      part => tab.bounding_box(css(".break:has(.added) {part}"))
    )
    for i, one in boxes {
      for other in boxes[..i] {
        expect one.x >= other.x + other.width - 1.0
          or one.y >= other.y + other.height - 1.0
          or other.y >= one.y + one.height - 1.0
      }
    }
  }
}
