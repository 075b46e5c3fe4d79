// Calls that are tried and then taken back.
import test_tabs { css, open_tab, wait }
import ./helpers {
  at_risk, clock, in_break, lost_and_owed, open_during_lagoon, row_buttons, run_until, skip_breaks,
  whole_log,
}

with test_tabs

test "restoring a break puts the log back as it was" {
  tab = open_tab("/")
  skip_breaks(tab, 3)
  expect clock(tab) == "7:14:35" and at_risk(tab) == 0
  before = whole_log(tab)
  tab.click("Cancel the 8:27 break")
  expect at_risk(tab) == 4250
  tab.click("Restore the 8:27 break")
  expect at_risk(tab) == 0 and whole_log(tab) == before
  expect tab.texts(css(".entry:first-child .move")) == [
    "Anvil :20 Returned to its booked break → 7:22",
    "Bison :30 Returned to its booked break → 7:22",
    "Bison :30 Returned to its booked break → 8:27",
    "Chirp :45 Returned to its booked break → 8:27",
    "Fizzo :30 Returned to its booked break → 8:27",
    "Nonna's :15 Returned to its booked break → 8:44",
    "Nimbus :15 The earlier log was put back → 8:27",
    "Klix :20 Room opened up → 7:22",
    "Wobble :20 Room opened up → 7:31",
  ]
}

test "two calls can be taken back in the order that they were made" {
  tab = open_tab("/")
  skip_breaks(tab, 3)
  expect clock(tab) == "7:14:35" and at_risk(tab) == 0
  before = whole_log(tab)
  tab.click("Cancel the 8:27 break")
  tab.click("Cancel the 7:40 break")
  expect at_risk(tab) == 12_500
  tab.click("Restore the 8:25 break")
  tab.click("Restore the 7:40 break")
  expect at_risk(tab) == 0 and whole_log(tab) == before
  expect tab.texts(css(".entry.yours h3")) == [
    "You restored the 7:40 break",
    "You restored the 8:25 break",
    "You canceled the 7:40 break",
    "You canceled the 8:27 break",
  ]
}

test "a call that was taken back makes no difference to the night" {
  tab = open_tab("/")
  tab.click("Cancel the 7:29 break")
  tab.click("Restore the 7:29 break")
  tab.click("Skip to 10:00")
  expect lost_and_owed(tab) == ["$28,500", "11"]
  expect tab.texts(css("#comparison"))[0].ends_with("Your calls made no difference.")
}

test "ending the news puts the log back, at once or after 30 seconds" {
  set_time_limit(120s)
  tab = open_tab("/")
  while clock(tab) < "7:35:00" { tab.click("Next break") }
  tab.click("Fast")
  run_until(tab, "7:39:00")
  before = whole_log(tab)
  expect at_risk(tab) == 1850
  tab.click("Cut to news")
  expect at_risk(tab) == 11_950
  if each(false, true) {
    tab.click("Normal")
    tab.click("Resume")
    wait(550ms)
    tab.click("Pause")
  }

  tab.click("End the news")
  expect at_risk(tab) == 1850 and whole_log(tab) == before
}

test "ending the news doesn't undo a break that it cut short" {
  tab = open_during_lagoon()
  tab.click("Cut to news")
  tab.click("End the news")
  expect tab.texts(css("#break-1 .summary")) == ["Ran 0:40 of 2:00 · $4,250 billed"]
  expect at_risk(tab) == 2000
}

test "a break that's restored into the news can be canceled again, even after a reload" {
  set_time_limit(120s)
  tab = open_tab("/")
  tab.click("Cancel the 7:01 break")
  tab.click("Cut to news")
  before = whole_log(tab)
  expect at_risk(tab) == 9000
  tab.click("Restore the 7:01 break")
  expect in_break(tab, "7:01:30", ".summary") == ["Lost to news"] and at_risk(tab) == 4050
  expect in_break(tab, "7:01:30", row_buttons) == ["Cancel"]
  tab.reload()
  tab.click("Cancel the 7:01 break")
  expect whole_log(tab) == before and at_risk(tab) == 9000
  tab.click("Skip to 10:00")
  expect lost_and_owed(tab) == ["$32,350", "12"]
}

test "a break that's restored past 10:00 can be canceled again, which wins back its time" {
  set_time_limit(120s)
  tab = open_tab("/")
  skip_breaks(tab, 14)
  tab.click("Cancel the 9:57 break")
  tab.click("Add 30 seconds to the 9:04 break")
  before = whole_log(tab)
  tab.click("Restore the 9:57 break")
  expect in_break(tab, "9:57:38", ".summary") == ["Runs past 10:00"]
  expect in_break(tab, "9:57:38", "+ .break time") == ["10:07:08"]
  expect in_break(tab, "9:57:38", row_buttons) == ["Cancel"]
  tab.click("Cancel the 9:57 break")
  expect in_break(tab, "9:57:38", "+ .break time") == ["10:04:38"]
  expect whole_log(tab) == before and at_risk(tab) == 21_650
}
