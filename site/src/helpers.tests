import json
import test_tabs { BrowserTab, becomes_true, css, open_blank_tab, wait }
import ./rules/days { Day }
import ./rules/morning { Morning }
import ./rules/place { Place, Width, places }
import ./scene/area { Area }
import ./scene/camera { Camera, Point, position_of }
import ./scene/crates { crate_spacing, crates_corner, crates_scale }
import ./scene/layout { Layout, lay_out }

// The smallest windows that README.md allows, those where the styles change, and some common ones.
pub const windows = [
  (640, 280), (667, 320), (667, 375), (740, 304), (740, 360), (760, 480), (761, 280), (844, 390),
  (320, 450), (320, 480), (320, 568), (350, 450), (360, 640), (375, 553), (390, 700), (390, 780),
  (440, 450), (639, 450), (640, 481), (1100, 720), (1920, 280),
]

const usual_window = (900, 640)

// Opens the page with known fruit. Few frames are drawn, so that long waits are quick.
pub fn open_page(
  window: (Int, Int) = usual_window,
  seed: Int = 1,
  has_touch: Bool = false,
) -> BrowserTab {
  tab = open_blank_tab()
  if has_touch { tab.add_touch_screen() }
  tab.resize(window.0, window.1)
  tab.set_frame_rate(5)
  tab.visit("/?seed={seed}")
  tab
}

pub fn choose_day(tab: BrowserTab, day: Day) { tab.click(css(".day-chooser b", text: day.title)) }

// Opens a single day, and waits for its first frames.
pub fn open_shop(
  day: Day = :monday,
  window: (Int, Int) = usual_window,
  seed: Int = 1,
) -> BrowserTab {
  tab = open_page(window: window, seed: seed)
  choose_day(tab, day)
  tab.click("Open the shop")
  wait(400ms)
  tab
}

pub fn start_week(tab: BrowserTab) {
  tab.click("Keep the shop for a week")
  wait(400ms)
}

pub fn open_week() -> BrowserTab {
  tab = open_page()
  start_week(tab)
  tab
}

// Opens a week's shop, and touches nothing until the receipt.
pub fn idle_through_day(tab: BrowserTab) {
  tab.click("Open the shop")
  expect becomes_true(130s, () => tab.is_visible(css("#account")))
}

pub const week_key = "never-the-top-orange.week"

pub fn carry_on_from(tab: BrowserTab, morning: Morning) {
  tab.store(:local, week_key, json.encode(morning))
  tab.reload()
  tab.click("Carry on the week")
  wait(400ms)
}

pub fn till(tab: BrowserTab) -> Text { text_of(tab, "#till") }

pub fn add_display(tab: BrowserTab) {
  tab.click(css("#add"))
  tab.click("Add it")
}

pub fn clear_display(tab: BrowserTab, number: Int) {
  tab.click("Clear display {number}")
  tab.click("Clear it")
}

// How many oranges are crated, stacked, held, sold and discarded.
pub fn ledger(tab: BrowserTab) -> Text { tab.texts(css("#ledger dd")).join(" ") }

pub fn wedges(tab: BrowserTab) -> Text { tab.texts(css("#supplies dd"))[0] }

pub fn text_of(tab: BrowserTab, selector: Str) -> Text { tab.texts(css(selector)).join(" ") }

// The canvas's size, in pixels.
pub fn picture_of(tab: BrowserTab) -> Point {
  box = tab.bounding_box(css("canvas"))
  Point { x: box.width, y: box.height }
}

// Where a place is drawn, once its display has made so many turns to the left. A place is a layer,
// a row and a column, and `widths` are those of the shop's displays, which are Monday's by default.
pub fn pixel_of(
  tab: BrowserTab,
  place: (Int, Int, Int),
  widths: List<Width> = [5],
  display: Size = 0,
  turns: F64 = 0.0,
) -> Point {
  pixel_in(lay_out(picture_of(tab), widths), display, place, turns)
}

pub fn pixel_in(layout: Layout, display: Size, place: (Int, Int, Int), turns: F64) -> Point {
  camera = Camera { ..layout.cameras[display], quarter_turns: turns }
  (layer, row, column) = place
  position = position_of(Place { layer, row, column }, layout.widths[display])
  camera.on_screen(camera.flatten(position))
}

pub fn point_to(tab: BrowserTab, point: Point) { tab.point_at(css("canvas"), point.x, point.y) }

// Clicks or taps a point of the picture. A click leaves the mouse there.
pub fn press_at(tab: BrowserTab, point: Point, by_touch: Bool = false) {
  if by_touch {
    tab.finger_down(css("canvas"), point.x, point.y)
    tab.finger_up()
  } else {
    point_to(tab, point)
    tab.pointer_down()
    tab.pointer_up()
  }
}

pub fn press_place(
  tab: BrowserTab,
  place: (Int, Int, Int),
  widths: List<Width> = [5],
  display: Size = 0,
  turns: F64 = 0.0,
  by_touch: Bool = false,
) {
  point = pixel_of(tab, place, widths: widths, display: display, turns: turns)
  press_at(tab, point, by_touch: by_touch)
}

// Drags the mouse to the left, in steps of so many pixels.
pub fn drag_left(tab: BrowserTab, start: Point, steps: Int, pixels: F64) {
  point_to(tab, start)
  tab.pointer_down()
  for step in 1..=steps { point_to(tab, start - Point { x: pixels * F64(step) }) }
  tab.pointer_up()
}

// Where the first orange of a crate is drawn, or would be.
pub fn pixel_of_crate(tab: BrowserTab, crate: Int) -> Point {
  size = picture_of(tab)
  crates_corner(size) + Point { x: F64(crate) * crate_spacing + 1.5, y: -3.4 } * crates_scale(size)
}

// Stacks a display's opening stock up to the top. Monday's takes 14 of the 24 crated oranges.
pub fn build_pyramid(tab: BrowserTab, widths: List<Width> = [5], display: Size = 0) {
  width = widths[display]
  for place in places(width).filter(place => place.layer >= max(width - 3, 2)) {
    press_place(tab, (place.layer, place.row, place.column), widths: widths, display: display)
  }
}

// Whether the canvas shows orange peel, in a place, near its top.
pub fn shows_fruit(tab: BrowserTab, place: (Int, Int, Int), turns: F64 = 0.0) -> Bool {
  is_peel(tab, pixel_of(tab, place, turns: turns))
}

pub fn is_peel(tab: BrowserTab, at: Point) -> Bool {
  color = tab.color_at(css("canvas"), at.x, at.y - 8.0)
  color.r > 200 and color.b < 110
}

// Each plate is whole, and off every other, every crate and every place where an orange could be.
pub fn expect_nothing_covered(layout: Layout, plates: [Area]) {
  scale = crates_scale(layout.size)
  crates = Area {
    center: crates_corner(layout.size) + Point { x: crate_spacing + 6.5, y: -2.75 } * scale,
    size: Point { x: 2.0 * crate_spacing + 13.0, y: 5.5 } * scale,
  }

  expect plates.size == layout.cameras.size
  for index, plate in plates {
    (low, high) = (plate.center - plate.size / 2.0, plate.center + plate.size / 2.0)
    expect 0.0 <= low.x and 0.0 <= low.y and high.x <= layout.size.x and high.y <= layout.size.y
    expect not plate.overlaps(crates) and not plates[..index].any(other => plate.overlaps(other))
    for display, camera in layout.cameras {
      for place in places(layout.widths[display]) {
        at = camera.on_screen(camera.flatten(position_of(place, layout.widths[display])))
        nearest = Point { x: at.x.clamp(low.x, high.x), y: at.y.clamp(low.y, high.y) }
        expect (nearest - at).length() >= camera.scale
      }
    }
  }
}
