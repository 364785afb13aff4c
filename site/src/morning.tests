import test_tabs { BrowserTab, css, wait }
import ./helpers {
  add_display, carry_on_from, clear_display, ledger, open_page, open_week, press_place, text_of,
  till, wedges,
}
import ./rules/days { Day }
import ./rules/helpers as rule_helpers { morning_of }
import ./rules/morning { Morning }
import ./rules/place { places }
import ./rules/shop { Shop }

with test_tabs

fn stack(tab: BrowserTab, from: Int, to: Int) {
  for place in places(5)[41 + from..41 + to] {
    press_place(tab, (place.layer, place.row, place.column))
  }
}

test "a morning waits, and sells crates while a whole one fits, but not once the shop is open" {
  set_time_limit(120s)
  tab = open_week()
  fruit = text_of(tab, ".displays dd")
  wait(1m)
  expect till(tab) == "$10.00" and ledger(tab) == "24 41 0 0 0"
  expect text_of(tab, ".clock") == "Monday 1:15" and text_of(tab, ".displays dd") == fruit

  tab.click(css("#buy"))
  expect till(tab) == "$8.20" and ledger(tab) == "36 41 0 0 0"
  stack(tab, 0, 11)
  tab.click(css("#buy"))
  expect till(tab) == "$8.20" and tab.has_text(css(".advice"), "A whole crate wouldn't fit")
  stack(tab, 11, 12)
  tab.click(css("#buy"))
  expect till(tab) == "$6.40" and ledger(tab) == "36 53 0 0 0"

  expect tab.count(css("#buy, #add, .displays button")) == 3
  tab.click("Open the shop")
  wait(2100ms)
  expect tab.count(css("#buy, #add, .displays button")) == 0
  expect text_of(tab, ".clock") == "Monday 1:13"
}

test "a morning gives its forecast, and counts each display's fruit" {
  tab = open_week()
  add_display(tab)
  prime = Shop(:monday, 1).stock.oranges[..41].count(orange => orange.freshness >= 1200)
  expect text_of(tab, ".displays dd") == "{prime} {41 - prime} 0 0 0 0 0 0"
  expect tab.texts(css(".displays dt"))[..4] == ["Prime", "Good", "Tired", "Spotted/moldy"]
  expect text_of(tab, ".forecast")
    == "Patient regulars. Open for 1:15, with a delivery due every 22 seconds. Tonight's rent is $8.00."
  tab.press("c")
  expect tab.has_text(css(".forecast"), "Open for 1:15, with deliveries stopped")
}

test "clearing shows its price first, and declining changes nothing" {
  tab = open_week()
  for place in [(0, 4, 4), (1, 1, 1)] { press_place(tab, place) }
  tab.click("Clear display 1")
  expect tab.is_visible("Clear display 1 for $2.00?")
  tab.click("Cancel")
  expect till(tab) == "$10.00" and wedges(tab) == "2" and ledger(tab) == "24 40 1 0 0"
  clear_display(tab, 1)
  expect till(tab) == "$12.00" and wedges(tab) == "3" and ledger(tab) == "24 0 1 40 0"
}

test "two displays can be added after seeing their rent, and stacked on and cleared" {
  tab = open_week()
  tab.click(css("#add"))
  expect tab.has_text(css("dialog"), "Its rent is $4.00 a day, which would make tonight's $8.00.")
  tab.click("Cancel")
  expect tab.count(css(".plate")) == 1
  for _ in 0..2 { add_display(tab) }
  expect tab.texts(css(".displays h2")) == ["No. 1 5 wide", "No. 2 4 wide", "No. 3 6 wide"]
  expect tab.count(css("#add")) == 0 and till(tab) == "$10.00"

  wait(400ms)
  press_place(tab, (0, 5, 5), widths: [5, 4, 6], display: 2)
  expect text_of(tab, ".plate") == "2 high 0 high 1 high"
  clear_display(tab, 3)
  expect till(tab) == "$10.05" and ledger(tab) == "23 41 0 1 0"
}

test "starting over undoes the morning, even with the keys aimed at a display that it takes away" {
  tab = open_week()
  tab.click(css("#buy"))
  add_display(tab)
  wait(400ms)
  for _ in 0..25 { tab.press("right") }
  tab.press("p")
  tab.press_in("Start over", "enter")
  wait(400ms)
  expect till(tab) == "$10.00" and tab.count(css(".plate")) == 1
  for key in ["a", "s", "space"] { tab.press(key) }
  expect ledger(tab) == "23 42 0 0 0"
}

test "a morning needs no pause when the player goes to another tab" {
  tab = open_week()
  tab.hide()
  tab.show()
  expect not tab.is_visible("Carry on")
  tab.click("Open the shop")
  tab.hide()
  tab.show()
  expect tab.is_visible("Carry on")
}

// Tabs round to a control, and presses it.
fn press_by_keys(tab: BrowserTab, selector: Str) {
  for _ in 0..30 {
    if tab.is_focused(css(selector)) { return tab.press("enter") }
    tab.press("tab")
  }

  expect tab.is_focused(css(selector))
}

test "the keys alone can start a week, buy, add, clear, stack, stop deliveries and open" {
  set_time_limit(120s)
  tab = open_page()
  for selector in [
    ".whole-week button",
    "#buy",
    "#add",
    "dialog .primary",
    "[aria-label='Clear display 1']",
    "dialog .danger",
  ] {
    press_by_keys(tab, selector)
  }

  wait(400ms)
  for key in ["s", "space", "c"] { tab.press(key) }
  press_by_keys(tab, ".week-till .primary")
  wait(1100ms)
  expect till(tab) == "$10.25" and ledger(tab) == "35 1 0 41 0" and tab.count(css(".plate")) == 2
  expect text_of(tab, "[role=timer]") == "1:14" and text_of(tab, "#supplies dd") == "3 off"
  tab.press("c")
  expect text_of(tab, "#deliveries") == "Stop deliveries"
}

test "on a small phone, touch alone can start a week, buy, add, clear, stack, stop deliveries and open" {
  set_time_limit(120s)
  tab = open_page(window: (320, 568), has_touch: true)
  tab.tap("Keep the shop for a week")
  for id in ["#buy", "#add"] { tab.tap(css(id)) }
  for label in ["Add it", "Clear display 1", "Clear it", "Stop deliveries"] { tab.tap(label) }
  wait(400ms)
  press_place(tab, (0, 0, 0), widths: [5, 4], display: 1, by_touch: true)
  tab.tap("Open the shop")
  wait(1100ms)
  expect till(tab) == "$10.25" and ledger(tab) == "35 1 0 41 0"
  expect text_of(tab, "[role=timer]") == "1:14" and text_of(tab, "#supplies dd") == "3 off"
}

test "on any screen, a busy morning doesn't stick out, and its till stays in view" {
  set_time_limit(120s)
  tab = open_page()
  carry_on_from(tab, Morning { ..morning_of(:saturday), takes_deliveries: false })
  for (width, height) in [
    (320, 480), (360, 640), (390, 780), (445, 800), (568, 320), (765, 1000), (844, 390),
  ] {
    tab.resize(width, height)

    // The page scrolls to a control only as it gets the focus.
    for label in ["Mute", "Clear display 3"] { tab.focus(label) }
    expect not tab.overflows_horizontally(css("html"))
    expect not tab.overflows_horizontally(css(".week-till"))
    expect tab.bounding_box(css("#till")).y >= 0.0
    button = tab.bounding_box("Clear display 3")
    expect button.y + button.height <= F64(height)
  }
}

test "random clicks and reloads break nothing in a week" {
  set_time_limit(120s)
  tab = open_page()
  carry_on_from(tab, morning_of(each(Day.monday, Day.thursday)))
  tab.run_random_steps(60)
  expect tab.is_visible(css("canvas"))
}
