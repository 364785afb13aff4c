import test_tabs { becomes_true, css, wait }
import ./helpers { clear_display, ledger, open_shop, open_week, text_of, till }

with test_tabs

test "a sale goes into the till at once" {
  set_time_limit(120s)
  tab = open_week()
  tab.click("Open the shop")
  expect becomes_true(20s, () => till(tab) != "$10.00")
  expect till(tab) == "$10.60" and tab.texts(css("#ledger dd"))[3] == "1"
}

test "a stopped delivery is missed for nothing, and the next costs $1.80 once they're restarted" {
  set_time_limit(120s)
  tab = open_week()
  clear_display(tab, 1)
  tab.click("Stop deliveries")
  tab.click("Open the shop")
  wait(23s)
  expect till(tab) == "$12.05" and ledger(tab) == "24 0 0 41 0"
  expect text_of(tab, "#supplies dd") == "3 off"

  tab.key_down("c")
  tab.key_repeat("c")
  tab.key_up("c")
  expect text_of(tab, "#deliveries") == "Stop deliveries"
  wait(22s)
  expect till(tab) == "$10.25" and ledger(tab) == "36 0 0 41 0"
}

test "C is on a week's pause sheet, and does nothing during the pause" {
  tab = open_week()
  for key in ["p", "c"] { tab.press(key) }
  expect tab.has_text(css(".paused"), "Stop or restart deliveries")
  tab.press("p")
  expect text_of(tab, "#deliveries") == "Stop deliveries"
}

test "a single day has no deliveries to stop" {
  tab = open_shop()
  tab.press("c")
  expect tab.count(css("#deliveries, #till")) == 0 and text_of(tab, "#supplies dd") == "3 0:22"
  tab.press("p")
  expect not tab.has_text(css(".paused"), "Stop or restart deliveries")
}
