import test_tabs { css, open_tab, wait }

test "the canvas fills the window" with test_tabs {
  tab = open_tab("/")
  tab.resize(900, 600)
  wait(100ms)
  expect tab.attribute(css("canvas"), "width") == "900"
}
