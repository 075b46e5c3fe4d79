// The first game is always the same. Its first three breaks are sold like this:
//   7:01:30  Lagoon :45 $4,050, Doze :30 $4,250, Stride :20 $1,700
//   7:11:40  Koko :15 $1,500, Volta :60 $6,500, Nimbus :15 $1,450, Orbit :30 $3,350
//   7:20:20  Hops :30 $3,800, Klix :20 $2,000, Orbit :20 $2,750, Anvil :20 $1,700, Bison :30 $3,000
import test_tabs { css, open_tab, wait }

with test_tabs

test "the log opens with every break filled" {
  tab = open_tab("/")
  expect tab.count(css(".break")) == 19
  expect tab.texts(css("#break-1 time")) == ["7:01:30"]
  expect tab.texts(css("#break-1 .spot b")) == ["Doze", "Lagoon", "Stride"]
  expect tab.texts(css("#break-1 .promo")) == ["Promo 20s", "Promo 5s"]
  expect tab.texts(css("#break-1 .summary")) == ["1:35 spots + 0:25 promos = 2:00 · $10,000"]
}

test "the clock waits to be started, follows the speed, and stops when paused" {
  tab = open_tab("/")
  wait(1s)
  tab.click("Go on air")
  wait(1050ms)
  expect tab.texts(css("#clock")) == ["7:01:00"]
  tab.click("Slow")
  wait(2s)
  expect tab.texts(css("#clock")) == ["7:01:40"]
  tab.click("Pause")
  wait(5s)
  expect tab.texts(css(".on-air .summary")) == ["On air · 0:10 of 2:00 · $0 billed"]
}

test "a canceled break pulls the log up, and restoring it brings its spots back" {
  tab = open_tab("/")
  before = tab.texts(css(".break"))
  tab.click("Cancel the 7:11 break")
  expect tab.texts(css("#break-4 .summary")) == ["Canceled"]
  expect tab.texts(css("#break-6 time, #break-6 .slip")) == ["7:18:20", "−2:00"]
  expect tab.texts(css("#overrun")) == ["2:00 early"]
  expect tab.texts(css(".replacement b")).has("Volta")
  tab.click("Restore the 7:11 break")
  expect tab.texts(css(".break")) == before
}

test "a timeout adds a break and slides the rest" {
  tab = open_tab("/")
  tab.click("Next break")
  tab.click("Next break")
  expect tab.texts(css(".on-air h3, .on-air .slip")) == ["Herons timeout", "extra"]
  expect tab.texts(css(".on-air .summary")) == ["On air · 0:00 of 0:46 · $0 billed"]
  expect tab.texts(css("#break-4 time, #break-4 .slip")) == ["7:12:26", "+0:46"]
  expect tab.texts(css("#overrun")) == ["0:46 late"]
}
