// The reason that's given for each move, and for each airing that's owed.
import test_tabs { BrowserTab, css, open_tab, role }
import ./helpers {
  at_risk, clock, download_rows, lost_and_owed, open_game, open_ruined_evening, search, skip_breaks,
}

with test_tabs

// Opens the change with this headline, if it's closed, and returns its moves.
fn moves_in(tab: BrowserTab, headline: Str) -> List<Text> {
  index = tab.texts(css(".entry h3")).find(headline) else panic("no change says {headline}")
  entry = ".entry:nth-child({index + 1})"
  if tab.count(css("{entry} details[open]")) == 0 { tab.click(css("{entry} summary")) }
  tab.texts(css("{entry} .move"))
}

// Why this spot is owed, which the report and its download have to agree on.
fn reason_owed(tab: BrowserTab, brand: Str, length: Int, price: Int) -> Text {
  rows =
    download_rows(tab).filter(row => (row[0], row[1], row[4]) == (brand, "{length}", "{price}"))
  [row] = rows else panic("{rows.size} such spots are owed")
  expect tab.texts(css("tbody tr")).has("{brand} {length} {row[2]} {row[3]} ${price.with_commas()}")
  row[3]
}

test "a spot that puts others out of a full break says that it took their place" {
  set_time_limit(120s)
  tab = open_game(1, time: 8600)
  expect moves_in(tab, "Play restarts 24 seconds early") == [
    "Orbit :30 Cut off partway → 9:31",
    "Nimbus :15 Its break ended early → 9:31",
    "Bison :30 Outbid for its place No room",
    "Tundra :30 Outbid for its place No room",
    "Bison :15 Outbid for its place No room",
    "Nimbus :20 Outbid for its place No room",
    "Hops :15 Made way for another spot → 9:52",
    "Volta :45 Took another spot's place → 9:52",
  ]
  tab.click("Skip to 10:00")
  expect lost_and_owed(tab) == ["$28,500", "11"]
  expect download_rows(tab)[1..].map(row => "{row[0]} :{row[1]} {row[3]}") == [
    "Chirp :60 Its break was shortened",
    "Bison :60 Outbid for its place",
    "Hops :60 Outbid for its place",
    "Anvil :60 Outbid for its place",
    "Volta :45 Cut off partway",
    "Bison :30 Outbid for its place",
    "Tundra :30 Outbid for its place",
    "Fizzo :30 Outbid for its place",
    "Nimbus :20 Outbid for its place",
    "Tundra :30 Its break ran past 10:00",
    "Bison :15 Outbid for its place",
  ]
}

test "a spot doesn't say that it made way if only a promo took its seconds" {
  set_time_limit(120s)
  tab = open_tab("/")
  skip_breaks(tab, 3)
  expect clock(tab) == "7:14:35" and at_risk(tab) == 0
  tab.click("Cut to news")
  tab.click("Add 30 seconds to the 7:31 break")
  expect moves_in(tab, "You added 30 seconds to the 7:31 break") == [
    "Anvil :15 Lost its place in a reshuffle → 8:27",
    "Stride :15 Returned to its booked break → 7:31",
    "Koko :15 Room opened up → 7:31",
  ]
  expect at_risk(tab) == 9600
  row = tab.texts(css(".break time")).find_where(it => it.starts_with("8:27"))
    else panic("it's there")
  tab.click(css(".break:nth-child({row + 1}) [data-tip^='Anvil :15']"))
  expect tab.texts(css("dialog li")).last()
    == "7:14 · You added 30 seconds to the 7:31 break Lost its place in a reshuffle → 8:27"
}

test "of three spots that one Cancel moves, only the one that made way says so" {
  set_time_limit(120s)
  tab = open_game(6)
  skip_breaks(tab, 3)
  expect clock(tab) == "7:24:53"
  tab.click("Cancel the 9:39 break")
  expect moves_in(tab, "You canceled the 9:39 break").filter(it => it.starts_with("Orbit :15")) == [
    "Orbit :15 Its break was canceled → 9:55",
    "Orbit :15 Made way for another spot → 7:50",
    "Orbit :15 Lost its place in a reshuffle → 7:59",
  ]
  expect at_risk(tab) == 1750
}

test "a spot isn't outbid at its own price" {
  set_time_limit(120s)
  tab = open_game(26)
  skip_breaks(tab, 11)
  expect clock(tab) == "8:13:57" and at_risk(tab) == 2700
  expect moves_in(tab, "Foxes timeout, an extra break (+1:14)") == [
    "Zippy :30 Lost its place in a reshuffle No room",
    "Zippy :30 Took another spot's place → 9:07",
    "Fizzo :30 Room opened up → 8:13",
    "Anvil :15 Room opened up → 8:13",
    "Doze :20 Room opened up → 8:13",
  ]
}

test "an airing is owed for the last thing that happened to its spot" {
  set_time_limit(5m)
  tab = open_ruined_evening()
  reason = tab.texts(css("tbody td"))[3]
  tab.click(css("tbody tr:first-child button"))
  history = tab.texts(css("dialog li"))
  expect history[history.size - 1].ends_with("{reason} No room") and not history[1].contains(reason)
  expect tab.is_visible("Never aired in full. It isn't billed, and an airing is owed.")
}

test "a spot that a call left with no room for a while is owed for the reason that it had before" {
  set_time_limit(120s)
  tab = open_tab("/")
  skip_breaks(tab, 10)
  expect clock(tab) == "8:11:15"
  tab.click("Cancel the 8:40 break")
  tab.click("Restore the 8:40 break")
  expect tab.texts(css(".entry:first-child .move"))
    .has("Bison :60 The earlier log was put back No room")
  tab.click("Skip to 10:00")
  alone = open_tab("/", browser: "another")
  alone.click("Skip to 10:00")
  expect tab.texts(css("tbody tr")) == alone.texts(css("tbody tr"))
  expect download_rows(tab) == download_rows(alone)
  expect search(tab, "Bison $3,700") == ["Bison 60 7:00–10:00 Outbid for its place $3,700"]
  tab.click(css("tbody button"))
  expect tab.texts(css("dialog li")).last()?.ends_with("The earlier log was put back No room")
    == true
}

test "an airing isn't owed for a canceled break that was restored, and ran without it" {
  set_time_limit(120s)
  tab = open_tab("/")
  skip_breaks(tab, 19)
  expect clock(tab) == "9:36:24"
  tab.click("Cancel the 9:54 break")
  tab.click("Next break")
  tab.click("Restore the 9:54 break")
  tab.click("Skip to 10:00")
  expect lost_and_owed(tab) == ["$28,650", "10"]
  expect reason_owed(tab, "Zippy", 60, 3950) == "Its break came back without it"
  expect reason_owed(tab, "Tundra", 30, 1400) == "Its break ran past 10:00"

  // Its card and the list of changes keep the move as it was given.
  expect search(tab, "Zippy $3,950").size == 1
  tab.click(css("tbody button"))
  expect tab.texts(css("dialog li")).last()
    == "9:36 · You canceled the 9:54 break Its break was canceled No room"
  tab.click("Close")
  tab.click(role(:tab, "What moved"))
  tab.click(css(".entry.yours:not(:has(~ .yours)) summary"))
  expect tab.texts(css(".yours .move")).has("Zippy :60 Its break was canceled No room")
}

test "an airing is owed for a canceled break that was never restored" {
  set_time_limit(120s)
  tab = open_tab("/")
  skip_breaks(tab, 19)
  tab.click("Cancel the 9:54 break")
  tab.click("Skip to 10:00")
  expect lost_and_owed(tab)[0] == "$38,850"
  expect reason_owed(tab, "Zippy", 60, 3950) == "Its break was canceled"
}

test "an airing isn't owed for a break that slid past 10:00, and then slid back" {
  set_time_limit(120s)
  expect reason_owed(open_game(52, time: 10_800), "Hops", 60, 2700)
    == "Its break came back without it"
}

test "an airing isn't owed for a break that was lost to news, and came back when that ended" {
  set_time_limit(120s)
  tab = open_tab("/")
  skip_breaks(tab, 5)
  expect clock(tab) == "7:36:28"
  tab.click("Cut to news")
  tab.click("End the news")
  tab.click("Skip to 10:00")
  expect lost_and_owed(tab) == ["$31,300", "12"]
  expect reason_owed(tab, "Chirp", 60, 5300) == "Its break came back without it"
  expect search(tab, "Chirp $5,300").size == 1
  tab.click(css("tbody button"))
  expect tab.texts(css("dialog li")).last()?.ends_with("Its break was lost to news No room") == true
}

test "an airing is owed for a shortened break, even if that break gets its length back" {
  set_time_limit(120s)
  tab = open_tab("/")
  skip_breaks(tab, 17)
  expect clock(tab) == "9:20:46"
  tab.click("Add 30 seconds to the 9:31 break")
  tab.click("Next break")
  tab.click("Take 30 seconds off the 9:44 break")
  tab.click("Next break")
  tab.click("Add 30 seconds to the 9:44 break")
  tab.click("Skip to 10:00")
  expect lost_and_owed(tab) == ["$26,600", "10"]
  expect reason_owed(tab, "Bison", 15, 1050) == "Its break was shortened"
}
