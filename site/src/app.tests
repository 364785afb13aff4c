import test_tabs { css, wait }
import ./helpers { ledger, open_shop, text_of }

with test_tabs

test "the day opens with its stock counted, and the clock runs down" {
  tab = open_shop()
  expect ledger(tab) == "24 41 0 0 0" and text_of(tab, "#takings") == "$0.00"
  expect text_of(tab, ".goal small") == "$6 $10 $13"
  expect text_of(tab, "[role=timer]") == "1:15" and text_of(tab, "#supplies dd") == "3 0:22"
  wait(5100ms)
  expect text_of(tab, "[role=timer]") == "1:10" and text_of(tab, "#supplies dd") == "3 0:17"
  expect tab.attribute(css("canvas"), "width") == "900"
}
