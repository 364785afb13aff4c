import test_tabs { becomes_true, css, wait }
import ./helpers { build_pyramid, click_place, ledger, open_shop, shows_fruit, text_of }

with test_tabs

test "the day opens with its stock counted, and the clock runs down" {
  tab = open_shop()
  expect ledger(tab) == "24 41 0 0 0" and text_of(tab, "#takings") == "$0.00"
  expect text_of(tab, ".goal small") == "$6 $10 $13"
  expect text_of(tab, "[role=timer]") == "1:15" and text_of(tab, "#supplies dd") == "3 0:22"
  wait(5100ms)
  expect text_of(tab, "[role=timer]") == "1:10" and text_of(tab, "#supplies dd") == "3 0:17"
  expect tab.attribute(css("canvas"), "width") == "900"
}

test "a hole that's left alone brings down the eight above it, and no others" {
  tab = open_shop()
  build_pyramid(tab)
  expect becomes_true(5s, () => tab.has_text(css(".advice"), "That one is holding up 8."))
  expect ledger(tab) == "10 55 0 0 0" and shows_fruit(tab, (4, 0, 0))
  expect becomes_true(3s, () => tab.is_visible("Plug the hole, or 8 oranges will fall!"))
  expect ledger(tab) == "10 54 1 0 0"
  tab.click("Turn display 1 left")
  expect tab.is_visible("It won't turn with a shopper's hand in it.")
  wait(3200ms)
  expect ledger(tab) == "10 46 0 1 8" and text_of(tab, "#takings") == "$0.60"
  expect text_of(tab, ".turner") == "4 high"
}

test "a hole that's plugged in time brings nothing down" {
  tab = open_shop()
  build_pyramid(tab)
  expect becomes_true(8s, () => tab.has_text(css(".advice"), "Plug the hole"))
  click_place(tab, (0, 2, 4))
  wait(1s)
  expect ledger(tab) == "9 55 0 1 0" and text_of(tab, ".turner") == "5 high"
}

test "a wedge that's put under the hovering hand holds the pile up" {
  tab = open_shop()
  build_pyramid(tab)
  expect becomes_true(5s, () => tab.has_text(css(".advice"), "That one is holding up"))
  click_place(tab, (0, 2, 4))
  wait(3s)
  expect ledger(tab) == "10 54 0 1 0" and tab.texts(css("#supplies dd"))[0] == "2"
  click_place(tab, (0, 2, 4))
  expect ledger(tab) == "9 55 0 1 0" and tab.texts(css("#supplies dd"))[0] == "3"
}

test "muting lasts through a reload, and M undoes it" {
  tab = open_shop()
  tab.click("Mute")
  tab.reload()
  tab.click("Open the shop")
  expect tab.attribute("Mute", "aria-pressed") == "true"
  tab.press("m")
  expect tab.attribute("Mute", "aria-pressed") == "false"
}
