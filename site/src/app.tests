import test_tabs { BrowserTab, becomes_true, css, wait }
import ./helpers {
  add_display, build_pyramid, expect_nothing_covered, ledger, open_page, open_shop, open_week,
  picture_of, pixel_of, press_place, shows_fruit, text_of, till, wedges, windows,
}
import ./rules/books { week_widths }
import ./rules/days { Day }
import ./rules/helpers as rule_helpers
import ./rules/place { Width }
import ./rules/shop { Shop }
import ./scene/area { Area }
import ./scene/camera { Point }
import ./scene/layout { Layout, lay_out }

with test_tabs

test "the day opens with its stock counted, and the clock runs down" {
  tab = open_shop()
  expect ledger(tab) == "24 41 0 0 0" and text_of(tab, "#takings") == "$0.00"
  expect text_of(tab, ".goal small") == "$6 $10 $13"
  expect text_of(tab, "[role=timer]") == "1:15" and text_of(tab, "#supplies dd") == "3 0:22"
  wait(5100ms)
  expect text_of(tab, "[role=timer]") == "1:10" and text_of(tab, "#supplies dd") == "3 0:17"
  expect tab.attribute(css("canvas"), "width") == "900"
}

test "README.md's first day goes as it says, for a quick player or a slow one" {
  set_time_limit(120s)
  (hesitation, reaction) = each((0s, 0s), (2s, 600ms), (4600ms, 1200ms))
  tab = open_shop()
  expect ledger(tab) == "24 41 0 0 0"
  wait(hesitation)
  for key in ["s", "space"] { tab.press(key) }
  expect ledger(tab) == "23 42 0 0 0"
  expect becomes_true(12s, () => tab.has_text(css(".advice"), "Plug the hole"))
  expect ledger(tab) == "23 41 1 0 0"
  wait(reaction)
  for key in ["s", "space"] { tab.press(key) }
  expect ledger(tab) == "22 42 1 0 0"
  wait(1s)
  expect ledger(tab) == "22 42 0 1 0" and text_of(tab, "#takings") == "$0.60"
}

test "a hole that's left alone brings down the eight above it, and no others" {
  set_time_limit(120s)
  tab = open_shop()
  build_pyramid(tab)
  expect becomes_true(5s, () => tab.has_text(css(".advice"), "That one is holding up 8."))
  expect ledger(tab) == "10 55 0 0 0" and shows_fruit(tab, (4, 0, 0))
  expect becomes_true(3s, () => tab.is_visible("Plug the hole, or 8 oranges will fall!"))
  expect ledger(tab) == "10 54 1 0 0"
  tab.click("Turn display 1 left")
  expect tab.is_visible("It won't turn with a shopper's hand in it.")
  wait(3200ms)
  expect ledger(tab) == "10 46 0 1 8" and text_of(tab, "#takings") == "$0.60"
  expect text_of(tab, ".plate") == "4 high"
}

test "a hole that's plugged in time brings nothing down" {
  set_time_limit(120s)
  tab = open_shop()
  build_pyramid(tab)
  expect becomes_true(8s, () => tab.has_text(css(".advice"), "Plug the hole"))
  press_place(tab, (0, 2, 4))
  wait(1s)
  expect ledger(tab) == "9 55 0 1 0" and text_of(tab, ".plate") == "5 high"
}

test "a wedge that's put under the hovering hand holds the pile up" {
  set_time_limit(120s)
  tab = open_shop()
  build_pyramid(tab)
  expect becomes_true(5s, () => tab.has_text(css(".advice"), "That one is holding up"))
  press_place(tab, (0, 2, 4))
  wait(3s)
  expect ledger(tab) == "10 54 0 1 0" and wedges(tab) == "2"
  press_place(tab, (0, 2, 4))
  expect ledger(tab) == "9 55 0 1 0" and wedges(tab) == "3"
}

test "in a week, a shopper's hand stops their display from turning until the hole is plugged" {
  set_time_limit(120s)
  tab = open_week()
  tab.click("Open the shop")
  expect becomes_true(15s, () => tab.is_visible("Plug the hole, or 1 orange will fall!"))
  expect text_of(tab, "[role=timer]") == "1:04" and ledger(tab) == "24 40 1 0 0"
  tab.click("Turn display 1 left")
  expect text_of(tab, ".advice") == "It won't turn with a shopper's hand in it."
  for key in ["s", "space"] { tab.press(key) }
  expect ledger(tab) == "23 41 1 0 0"
  wait(1s)
  expect ledger(tab) == "23 41 0 1 0" and till(tab) == "$10.60"

  // An orange that's stacked on the front corner can be picked up from where the turn has put it.
  press_place(tab, (2, 2, 2))
  tab.click("Turn display 1 left")
  wait(600ms)
  press_place(tab, (2, 2, 2), turns: 1.0)
  expect ledger(tab) == "22 41 1 1 0"
}

test "muting lasts through a reload, and M undoes it" {
  tab = open_shop()
  tab.click("Mute")
  tab.reload()
  tab.click("Open the shop")
  expect tab.attribute("Mute", "aria-pressed") == "true"
  tab.press("m")
  expect tab.attribute("Mute", "aria-pressed") == "false"
}

test "in any window, nothing on the first screen sticks out" {
  set_time_limit(120s)
  tab = open_page()
  for (width, height) in windows {
    tab.resize(width, height)
    expect not tab.overflows_horizontally(css("html"))
  }
}

test "mold that comes to light can be binned" {
  set_time_limit(120s)
  tab = open_shop(day: :thursday)
  expect becomes_true(60s, () => tab.has_text(css(".advice"), "Mold drives shoppers away"))
  discarded = tab.texts(css("#ledger dd"))[4].to_int() else panic("the ledger has no number")
  tab.press("s")
  tab.press("space")
  expect tab.texts(css("#ledger dd"))[4] == "{discarded + 1}"
}

test "random clicks and reloads break nothing" {
  set_time_limit(120s)
  tab = open_shop()
  tab.run_random_steps(60)
  expect tab.is_visible(css("canvas"))
}

// Whether each of the three crates shows fruit above its rim.
fn crates_shown(tab: BrowserTab) -> List<Bool> {
  height = tab.bounding_box(css("canvas")).height
  [268.0, 400.0, 532.0].map(x => {
    color = tab.color_at(css("canvas"), x, height - 49.0)
    color.r > 200 and color.b < 110
  })
}

test "the painted crates empty as the pyramid is built" {
  set_time_limit(120s)
  tab = open_shop()
  expect crates_shown(tab) == [true, true, false]
  build_pyramid(tab)
  wait(400ms)
  expect crates_shown(tab) == [true, false, false]
}

test "a good orange is painted paler than a prime one" {
  tab = open_shop()
  stock = Shop(:monday, 1).stock
  expect stock.orange_at(rule_helpers.at(0, 4, 4))?.grade() == some(:prime)
  expect stock.orange_at(rule_helpers.at(1, 3, 3))?.grade() == some(:good)
  (prime, good) = (pixel_of(tab, (0, 4, 4)), pixel_of(tab, (1, 3, 3)))
  green_of_prime = tab.color_at(css("canvas"), prime.x, prime.y).g
  expect tab.color_at(css("canvas"), good.x, good.y).g > green_of_prime + 15
}

// The page lays its picture out in whole pixels.
fn layout_in(tab: BrowserTab, widths: [Width]) -> Layout {
  size = picture_of(tab)
  lay_out(Point { x: size.x.round(), y: size.y.round() }, widths)
}

fn expect_plates_clear(tab: BrowserTab, widths: [Width]) {
  for (width, height) in windows {
    tab.resize(width, height)
    wait(400ms)
    expect not tab.overflows_horizontally(css("html"))
    canvas = tab.bounding_box(css("canvas"))
    plates = tab.bounding_boxes(css(".plate")).map(plate => {
      size = Point { x: plate.width, y: plate.height }
      Area { center: Point { x: plate.x - canvas.x, y: plate.y - canvas.y } + size / 2.0, size }
    })

    expect_nothing_covered(layout_in(tab, widths), plates)
    for arrow in tab.bounding_boxes(css(".plate button")) {
      expect arrow.width >= 40.0 and arrow.height >= 23.0
    }
  }
}

test "in any window, a single day's plates cover no orange, no crate and no other plate" {
  set_time_limit(120s)
  day = each(Day.all)
  tab = open_shop(day: day)
  expect_plates_clear(tab, day.plan().widths)
}

test "in any window, a week's plates cover no orange, crate or plate, before opening or after" {
  set_time_limit(120s)
  widths = week_widths[..each(1..=3)]
  tab = open_week()
  for _ in 1..widths.size { add_display(tab) }
  tab.press("c")
  expect_plates_clear(tab, widths)
  tab.click("Open the shop")
  expect_plates_clear(tab, widths)
}

// The least radius, in pixels, of Saturday's oranges in some windows. These were measured, and
// don't follow from a rule. They catch a layout that makes room for the plates by shrinking fruit.
const least_radii = [
  // The radius, rounded down, from before the plates were kept off the fruit.
  (761, 280, 8.2), (844, 390, 12.6), (320, 450, 6.91), (360, 450, 8.09), (440, 450, 6.57),
  (390, 700, 11.38), (1100, 720, 16.43),
  // About nine tenths of the 8.26 and 9.57 that a sideways phone got by having one-line bars.
  (640, 280, 7.5), (740, 304, 8.8),
]

test "making room for the plates doesn't shrink Saturday's fruit" {
  tab = open_shop(day: :saturday)
  for (width, height, radius) in least_radii {
    tab.resize(width, height)
    expect layout_in(tab, Day.saturday.plan().widths).cameras[0].scale >= radius
  }
}
