import test_tabs { BrowserTab, css, wait }
import ./helpers { ledger, open_shop, pixel_of, point_to, press_place, text_of, wedges }
import ./keys

with test_tabs

test "a pause stops the clock and the keys, and the day then goes on from there" {
  tab = open_shop()
  tab.press("s")
  tab.press("p")
  wait(10s)
  tab.press("a")
  expect tab.is_visible("Back in a minute") and text_of(tab, "[role=timer]") == "1:15"
  tab.press("escape")
  wait(2s)
  expect not tab.is_visible("Back in a minute") and text_of(tab, "[role=timer]") == "1:13"
  tab.press("space")
  expect ledger(tab) == "23 42 0 0 0"
}

test "the game pauses when the player goes to another tab" {
  tab = open_shop()
  tab.hide()
  wait(30s)
  tab.show()
  expect tab.is_visible("Carry on") and text_of(tab, "[role=timer]") == "1:15"
}

test "starting over restocks the shop, and giving up records nothing" {
  tab = open_shop()
  press_place(tab, (2, 2, 2))
  tab.click("Pause")
  tab.click("Start over")
  expect ledger(tab) == "24 41 0 0 0" and not tab.is_visible("Carry on")
  tab.click("Pause")
  tab.click("Give up")
  expect tab.texts(css(".day-chooser small"))[0] == "not played"
}

test "a sweep that's interrupted by a pause doesn't go on afterward" {
  tab = open_shop()
  point_to(tab, pixel_of(tab, (2, 2, 0)))
  tab.pointer_down()
  tab.press("p")
  tab.pointer_up()
  tab.press("escape")
  for place in [(2, 2, 1), (2, 2, 2)] { point_to(tab, pixel_of(tab, place)) }
  expect ledger(tab) == "23 42 0 0 0"
}

test "a press that began before starting over does nothing to the new day" {
  tab = open_shop()
  point_to(tab, pixel_of(tab, (0, 4, 1)))
  tab.pointer_down()
  tab.press("p")
  tab.press_in("Start over", "enter")
  tab.pointer_up()
  expect not tab.is_visible("Carry on") and wedges(tab) == "3"
}

fn is_muted(tab: BrowserTab) -> Bool { tab.stored(:local, "never-the-top-orange.muted") == "true" }

test "during a pause M mutes and P carries on, each once if it's held, and nothing else moves" {
  tab = open_shop()
  for pressed in ["s", "p", "m"] { tab.press(pressed) }
  expect tab.is_visible("Back in a minute") and is_muted(tab)
  for pressed in ["s", "a", "down"] { tab.press(pressed) }
  expect tab.is_visible("Back in a minute") and ledger(tab) == "24 41 0 0 0"

  tab.key_down("p")
  for _ in 0..3 {
    expect not tab.is_visible("Back in a minute")
    tab.key_repeat("p")
  }

  tab.key_up("p")
  wait(2s)
  expect text_of(tab, "[role=timer]") == "1:13" and tab.attribute("Mute", "aria-pressed") == "true"

  // The aim is still on the first hollow, and the display hasn't turned.
  tab.press("space")
  press_place(tab, (2, 0, 0))
  expect ledger(tab) == "23 41 1 0 0"
}

test "each key on the pause sheet, held down there, does just what it may during a pause" {
  set_time_limit(120s)
  pressed = each(keys.commands.map(command => command.keys))
  is_on_button = each(true, false)
  tab = open_shop()
  for first in ["s", "p"] { tab.press(first) }
  if not is_on_button { tab.click(css(".paused h2")) }
  tab.key_down(pressed)
  tab.key_repeat(pressed)
  tab.key_up(pressed)

  // Space presses the button that has the focus, which at first is Carry on.
  carries_on = pressed == "p" or (pressed == "space" and is_on_button)
  expect tab.is_visible("Back in a minute") != carries_on
  expect is_muted(tab) == (pressed == "m") and ledger(tab) == "24 41 0 0 0"

  if not carries_on { tab.press("escape") }
  tab.press("space")
  wait(400ms)
  press_place(tab, (2, 0, 0))
  expect ledger(tab) == "23 41 1 0 0"
}

test "a P that's held from before the pause doesn't end it" {
  tab = open_shop()
  tab.key_down("p")
  for _ in 0..2 {
    tab.key_repeat("p")
    expect tab.is_visible("Back in a minute")
  }
}

test "B is on the list of keys, and puts an orange back only once the pause is over" {
  tab = open_shop()
  press_place(tab, (1, 1, 1))
  for pressed in ["p", "b"] { tab.press(pressed) }
  expect ledger(tab) == "24 40 1 0 0"
  expect tab.has_text(css(".shortcuts"), "Put an orange back in the crates")
  expect tab.texts(css(".shortcuts kbd")).has("B")
  tab.click("Carry on")
  tab.press("b")
  expect ledger(tab) == "25 40 0 0 0"
}
