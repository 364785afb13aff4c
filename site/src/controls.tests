import test_tabs { BrowserTab, becomes_true, css, wait }
import ./helpers {
  build_pyramid, drag_left, is_peel, ledger, open_page, open_shop, open_week, pixel_of,
  pixel_of_crate, point_to, press_at, press_place, text_of, till, wedges,
}
import ./rules/days { Day }

with test_tabs

test "a click on a hollow stacks an orange there, and the pile is a layer higher" {
  tab = open_shop()
  expect text_of(tab, ".plate") == "2 high"
  press_place(tab, (2, 2, 2))
  expect ledger(tab) == "23 42 0 0 0" and text_of(tab, ".plate") == "3 high"
}

test "a sweep stacks in each hollow that it crosses, until the button is let go" {
  tab = open_shop()
  point_to(tab, pixel_of(tab, (2, 2, 0)))
  tab.pointer_down()
  for place in [(2, 2, 1), (2, 2, 0), (2, 2, 2)] { point_to(tab, pixel_of(tab, place)) }
  tab.pointer_up()
  point_to(tab, pixel_of(tab, (2, 1, 2)))
  expect ledger(tab) == "21 44 0 0 0"
}

test "a free orange is picked up, a second is refused, and the first goes in the next hollow" {
  tab = open_shop()
  press_place(tab, (1, 3, 0))
  expect ledger(tab) == "24 40 1 0 0"
  press_place(tab, (1, 0, 3))
  expect text_of(tab, ".advice")
    == "You're already holding an orange. Put it in a hollow, or back in the crates."
  press_place(tab, (2, 2, 2))
  expect ledger(tab) == "24 41 0 0 0" and not tab.has_text(css(".advice"), "already holding")
}

test "a click on an orange that holds up others wedges it, and another takes the wedge back" {
  tab = open_shop()
  press_place(tab, (0, 4, 1))
  expect wedges(tab) == "2"
  press_place(tab, (0, 4, 1))
  expect wedges(tab) == "3"
}

test "dragging left turns the display as its left button does, and wedges nothing" {
  tab = open_shop()
  press_place(tab, (2, 2, 2))
  drag_left(tab, pixel_of(tab, (0, 4, 4)), 5, 20.0)
  wait(600ms)
  expect wedges(tab) == "3"

  // If the one high orange is where a turn to the left should have put it, a click picks it up.
  press_place(tab, (2, 2, 2), turns: 1.0)
  expect ledger(tab) == "23 41 1 0 0"
  press_place(tab, (2, 2, 2), turns: 1.0)
  tab.click("Turn display 1 left")
  wait(600ms)
  press_place(tab, (2, 2, 2), turns: 2.0)
  expect ledger(tab) == "23 41 1 0 0"
}

test "a touch that the browser cancels does nothing, and the next one works" {
  tab = open_shop()
  at = pixel_of(tab, (0, 4, 1))
  tab.finger_down(css("canvas"), at.x, at.y)
  tab.cancel_touch()
  expect wedges(tab) == "3"
  press_at(tab, at, by_touch: true)
  expect wedges(tab) == "2"
}

test "a click that slides a little still counts, but one that leaves its orange doesn't" {
  tab = open_shop()
  start = pixel_of(tab, (0, 4, 4))
  for (slide, left) in [(50.0, "3"), (14.0, "2")] {
    point_to(tab, start)
    tab.pointer_down()
    point_to(tab, start + Point { y: slide })
    tab.pointer_up()
    expect wedges(tab) == left
  }
}

type WayToTurn = button | drag | key

test "a button, a drag and a key each turn the second display, and leave the first alone" {
  set_time_limit(120s)
  tab = open_shop(day: :wednesday)
  widths = Day.wednesday.plan().widths

  // These are the front corners of each display's third layer.
  first = (2, 1, 1)
  second = (2, 2, 2)
  press_place(tab, second, widths: widths, display: 1)
  expect text_of(tab, ".plate") == "2 high 3 high"
  press_place(tab, first, widths: widths)

  on_the_left = pixel_of(tab, second, widths: widths, display: 1, turns: 1.0)
  expect not is_peel(tab, on_the_left)
  start = pixel_of(tab, (0, 4, 4), widths: widths, display: 1)
  point_to(tab, start)
  match each(WayToTurn.all) {
    :button => tab.click("Turn display 2 left")
    :key => tab.press("a")
    :drag => drag_left(tab, start, 5, 15.0)
  }

  // Each display's one high orange can be picked up only where its own turn has put it.
  wait(600ms)
  expect is_peel(tab, on_the_left)
  press_at(tab, on_the_left)
  expect text_of(tab, ".plate") == "3 high 2 high"
  press_at(tab, on_the_left)
  press_place(tab, first, widths: widths)
  expect text_of(tab, ".plate") == "2 high 3 high"
}

test "on a phone, dragging a pile by its top orange doesn't turn the display above it" {
  set_time_limit(120s)
  tab = open_shop(day: :saturday, window: (390, 780))
  widths = Day.saturday.plan().widths
  build_pyramid(tab, widths: widths, display: 1)
  press_place(tab, (2, 1, 1), widths: widths)
  expect text_of(tab, ".plate") == "3 high 6 high 2 high"

  drag_left(tab, pixel_of(tab, (5, 0, 0), widths: widths, display: 1), 4, 12.0)

  // The first display's one high orange can be picked up from where it was put.
  wait(600ms)
  press_place(tab, (2, 1, 1), widths: widths)
  expect text_of(tab, ".plate") == "2 high 6 high 2 high"
}

test "mold in plain view is marked and can be binned, and its hole can then be plugged" {
  set_time_limit(120s)
  tab = open_shop(day: :tuesday, seed: 0)
  expect becomes_true(45s, () => text_of(tab, "[role=timer]") == "0:50")
  expect ledger(tab) == "36 58 0 5 26" and wedges(tab) == "3"

  // The mark for mold is a pale green cross.
  mold = pixel_of(tab, (1, 1, 2), widths: [6])
  color = tab.color_at(css("canvas"), mold.x, mold.y)
  expect (color.r, color.g, color.b) == (201, 245, 217)

  for (counts, left) in [("36 57 0 5 27", "2"), ("35 58 0 5 27", "3")] {
    press_at(tab, mold)
    expect ledger(tab) == counts and wedges(tab) == left
  }
}

test "an orange that shows between two higher ones is picked up by a click on its middle" {
  tab = open_shop()
  for place in [(2, 2, 0), (2, 0, 2), (1, 1, 1)] { press_place(tab, place) }
  expect ledger(tab) == "22 42 1 0 0"
}

test "a wedge at the back of a full pyramid is out of reach until it's turned to the front" {
  set_time_limit(120s)
  tab = open_shop()
  build_pyramid(tab)
  press_place(tab, (0, 4, 4))
  for _ in 0..2 { tab.click("Turn display 1 left") }
  wait(600ms)

  // The click goes to the orange that's drawn over it, and a second one undoes that.
  for left in ["1", "2"] {
    press_place(tab, (0, 4, 4), turns: 2.0)
    expect wedges(tab) == left
  }

  for _ in 0..2 { tab.click("Turn display 1 left") }
  wait(600ms)
  press_place(tab, (0, 4, 4))
  expect wedges(tab) == "3"
}

fn is_third_crate_in_use(tab: BrowserTab) -> Bool {
  wait(200ms)
  at = pixel_of_crate(tab, 2)
  tab.color_at(css("canvas"), at.x, at.y).r > 200
}

test "a click on the crates puts an orange back, where it shows, and another finds none to put" {
  tab = open_week()
  press_place(tab, (1, 1, 1))
  expect ledger(tab) == "24 40 1 0 0" and not is_third_crate_in_use(tab)
  for is_refused in [false, true] {
    press_at(tab, pixel_of_crate(tab, 0))
    expect ledger(tab) == "25 40 0 0 0" and till(tab) == "$10.00" and is_third_crate_in_use(tab)
    expect tab.is_visible("You're not holding an orange.") == is_refused
  }
}

test "a drag along the crates turns the display, and puts nothing back" {
  tab = open_shop()
  for place in [(2, 2, 2), (1, 3, 0)] { press_place(tab, place) }
  drag_left(tab, pixel_of_crate(tab, 1), 5, 20.0)
  expect ledger(tab) == "23 41 1 0 0"

  wait(600ms)
  tab.press("b")
  press_place(tab, (2, 2, 2), turns: 1.0)
  expect ledger(tab) == "24 40 1 0 0" and text_of(tab, ".plate") == "2 high"
}

test "a click that slides counts only if it begins and ends on the crates" {
  tab = open_shop()
  press_place(tab, (1, 1, 1))
  crate = pixel_of_crate(tab, 0)
  for (from, to, counts) in [
    (-45.0, 0.0, "24 40 1 0 0"), (0.0, -45.0, "24 40 1 0 0"), (0.0, 20.0, "25 40 0 0 0"),
  ] {
    point_to(tab, crate + Point { x: from })
    tab.pointer_down()
    point_to(tab, crate + Point { x: to })
    tab.pointer_up()
    expect ledger(tab) == counts
  }
}

test "on a phone, each crate takes a tap, and so do the arrows of the display behind them" {
  set_time_limit(120s)
  crate = each(0..3)
  tab = open_page(window: (390, 700), has_touch: true)
  tab.tap("Keep the shop for a week")
  for _ in 0..2 {
    tab.tap(css("#add"))
    tab.tap("Add it")
  }

  wait(400ms)
  for (display, place) in [(2, (0, 5, 5)), (0, (1, 1, 1))] {
    press_place(tab, place, widths: [5, 4, 6], display: display, by_touch: true)
  }

  tab.tap("Turn display 3 left")
  wait(600ms)
  expect ledger(tab) == "23 41 1 0 0"
  press_at(tab, pixel_of_crate(tab, crate), by_touch: true)
  expect ledger(tab) == "24 41 0 0 0"

  // The third display's one orange is where the turn should have put it.
  press_place(tab, (0, 5, 5), widths: [5, 4, 6], display: 2, turns: 1.0, by_touch: true)
  press_at(tab, pixel_of_crate(tab, crate) + Point { x: 28.0, y: 6.0 }, by_touch: true)
  expect ledger(tab) == "25 40 0 0 0"
}
