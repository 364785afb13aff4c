import json
import test_tabs { BrowserTab, becomes_true, css, open_blank_tab, wait }
import ./rules/morning { Morning }
import ./rules/place { Place, Width, places }
import ./scene/camera { Camera, Point, position_of }
import ./scene/label { Area }
import ./scene/layout { Layout, crate_spacing, crates_corner, crates_scale, lay_out }

// The smallest windows that README.md allows, those where the styles change, and some common ones.
pub const windows = [
  (640, 280), (667, 320), (667, 375), (740, 304), (740, 360), (760, 480), (761, 280), (844, 390),
  (320, 450), (320, 480), (320, 568), (350, 450), (360, 640), (375, 553), (390, 700), (390, 780),
  (440, 450), (639, 450), (640, 481), (1100, 720), (1920, 280),
]

// Opens the page with known fruit. Few frames are drawn, so that long waits are quick.
pub fn open_page(seed: Int = 1) -> BrowserTab {
  tab = open_blank_tab()
  tab.resize(900, 640)
  tab.set_frame_rate(5)
  tab.visit("/?seed={seed}")
  tab
}

pub fn open_shop() -> BrowserTab {
  tab = open_page()
  tab.click("Open the shop")
  wait(400ms)
  tab
}

pub fn start_week(tab: BrowserTab) {
  tab.click("Keep the shop for a week")
  wait(400ms)
}

pub fn open_week() -> BrowserTab {
  tab = open_page()
  start_week(tab)
  tab
}

// Opens a week's shop, and touches nothing until the receipt.
pub fn idle_through_day(tab: BrowserTab) {
  tab.click("Open the shop")
  expect becomes_true(130s, () => tab.is_visible(css("#account")))
}

pub const week_key = "never-the-top-orange.week"

pub fn carry_on_from(tab: BrowserTab, morning: Morning) {
  tab.store(:local, week_key, json.encode(morning))
  tab.reload()
  tab.click("Carry on the week")
  wait(400ms)
}

pub fn till(tab: BrowserTab) -> Text { text_of(tab, "#till") }

pub fn add_display(tab: BrowserTab) {
  tab.click(css("#add"))
  tab.click("Add it")
}

pub fn clear_display(tab: BrowserTab, number: Int) {
  tab.click("Clear display {number}")
  tab.click("Clear it")
}

// How many oranges are crated, stacked, held, sold and discarded.
pub fn ledger(tab: BrowserTab) -> Text { tab.texts(css("#ledger dd")).join(" ") }

pub fn wedges(tab: BrowserTab) -> Text { tab.texts(css("#supplies dd"))[0] }

pub fn text_of(tab: BrowserTab, selector: Str) -> Text { tab.texts(css(selector)).join(" ") }

// Where a place on Monday's display is drawn.
pub fn pixel_of(tab: BrowserTab, place: (Int, Int, Int), turns: F64 = 0.0) -> Point {
  pixel_on(tab, [5], 0, place, turns)
}

pub fn pixel_on(
  tab: BrowserTab,
  widths: [Width],
  display: Size,
  place: (Int, Int, Int),
  turns: F64,
) -> Point {
  box = tab.bounding_box(css("canvas"))
  layout = lay_out(Point { x: box.width, y: box.height }, widths)
  camera = Camera { ..layout.cameras[display], quarter_turns: turns }
  (layer, row, column) = place
  camera.on_screen(camera.flatten(position_of(Place { layer, row, column }, widths[display])))
}

pub fn point_to(tab: BrowserTab, point: Point) { tab.point_at(css("canvas"), point.x, point.y) }

pub fn click_place(tab: BrowserTab, place: (Int, Int, Int), turns: F64 = 0.0) {
  point_to(tab, pixel_of(tab, place, turns: turns))
  tab.pointer_down()
  tab.pointer_up()
}

// Where the first orange of a crate is drawn, or would be.
pub fn pixel_of_crate(tab: BrowserTab, crate: Int) -> Point {
  box = tab.bounding_box(css("canvas"))
  size = Point { x: box.width, y: box.height }
  crates_corner(size) + Point { x: F64(crate) * crate_spacing + 1.5, y: -3.4 } * crates_scale(size)
}

// Finishes Monday's pyramid, which takes 14 of the 24 crated oranges.
pub fn build_pyramid(tab: BrowserTab) {
  for place in places(5).filter(place => place.layer >= 2) {
    click_place(tab, (place.layer, place.row, place.column))
  }
}

// Whether the canvas shows orange peel, in a place, near its top.
pub fn shows_fruit(tab: BrowserTab, place: (Int, Int, Int), turns: F64 = 0.0) -> Bool {
  is_peel(tab, pixel_of(tab, place, turns: turns))
}

pub fn is_peel(tab: BrowserTab, at: Point) -> Bool {
  color = tab.color_at(css("canvas"), at.x, at.y - 8.0)
  color.r > 200 and color.b < 110
}

// Each plate is whole, and off every other, every crate and every place where an orange could be.
pub fn expect_nothing_covered(layout: Layout, plates: [Area]) {
  scale = crates_scale(layout.size)
  crates = Area {
    center: crates_corner(layout.size) + Point { x: crate_spacing + 6.5, y: -2.75 } * scale,
    size: Point { x: 2.0 * crate_spacing + 13.0, y: 5.5 } * scale,
  }

  expect plates.size == layout.cameras.size
  for index, plate in plates {
    (low, high) = (plate.center - plate.size / 2.0, plate.center + plate.size / 2.0)
    expect 0.0 <= low.x and 0.0 <= low.y and high.x <= layout.size.x and high.y <= layout.size.y
    expect not plate.overlaps(crates) and not plates[..index].any(other => plate.overlaps(other))
    for display, camera in layout.cameras {
      for place in places(layout.widths[display]) {
        at = camera.on_screen(camera.flatten(position_of(place, layout.widths[display])))
        nearest = Point { x: at.x.clamp(low.x, high.x), y: at.y.clamp(low.y, high.y) }
        expect (nearest - at).length() >= camera.scale
      }
    }
  }
}
