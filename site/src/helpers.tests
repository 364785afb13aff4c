import test_tabs { BrowserTab, css, open_blank_tab }

// Opens Monday's shop with known fruit. Few frames are drawn, so that long waits are quick.
pub fn open_shop() -> BrowserTab {
  tab = open_blank_tab()
  tab.resize(900, 640)
  tab.set_frame_rate(5)
  tab.visit("/?seed=1")
  tab
}

// How many oranges are crated, stacked, held, sold and discarded.
pub fn ledger(tab: BrowserTab) -> Text { tab.texts(css("#ledger dd")).join(" ") }

pub fn text_of(tab: BrowserTab, selector: Str) -> Text { tab.texts(css(selector)).join(" ") }
