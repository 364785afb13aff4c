import json
import test_tabs { BrowserTab, becomes_true, css, open_blank_tab, wait }
import ./rules/morning { Morning }
import ./rules/place { Place, Width, places }
import ./scene/camera { Camera, Point, position_of }
import ./scene/layout { crate_spacing, crates_corner, crates_scale, lay_out }

// Opens the page with known fruit. Few frames are drawn, so that long waits are quick.
pub fn open_page(seed: Int = 1) -> BrowserTab {
  tab = open_blank_tab()
  tab.resize(900, 640)
  tab.set_frame_rate(5)
  tab.visit("/?seed={seed}")
  tab
}

pub fn open_shop() -> BrowserTab {
  tab = open_page()
  tab.click("Open the shop")
  wait(400ms)
  tab
}

pub fn start_week(tab: BrowserTab) {
  tab.click("Keep the shop for a week")
  wait(400ms)
}

pub fn open_week() -> BrowserTab {
  tab = open_page()
  start_week(tab)
  tab
}

// Opens a week's shop, and touches nothing until the receipt.
pub fn idle_through_day(tab: BrowserTab) {
  tab.click("Open the shop")
  expect becomes_true(130s, () => tab.is_visible(css("#account")))
}

pub const week_key = "never-the-top-orange.week"

pub fn carry_on_from(tab: BrowserTab, morning: Morning) {
  tab.store(:local, week_key, json.encode(morning))
  tab.reload()
  tab.click("Carry on the week")
  wait(400ms)
}

pub fn till(tab: BrowserTab) -> Text { text_of(tab, "#till") }

pub fn add_display(tab: BrowserTab) {
  tab.click(css("#add"))
  tab.click("Add it")
}

pub fn clear_display(tab: BrowserTab, number: Int) {
  tab.click("Clear display {number}")
  tab.click("Clear it")
}

// How many oranges are crated, stacked, held, sold and discarded.
pub fn ledger(tab: BrowserTab) -> Text { tab.texts(css("#ledger dd")).join(" ") }

pub fn wedges(tab: BrowserTab) -> Text { tab.texts(css("#supplies dd"))[0] }

pub fn text_of(tab: BrowserTab, selector: Str) -> Text { tab.texts(css(selector)).join(" ") }

// Where a place on Monday's display is drawn.
pub fn pixel_of(tab: BrowserTab, place: (Int, Int, Int), turns: F64 = 0.0) -> Point {
  pixel_on(tab, [5], 0, place, turns)
}

pub fn pixel_on(
  tab: BrowserTab,
  widths: [Width],
  display: Size,
  place: (Int, Int, Int),
  turns: F64,
) -> Point {
  box = tab.bounding_box(css("canvas"))
  layout = lay_out(Point { x: box.width, y: box.height }, widths)
  camera = Camera { ..layout.cameras[display], quarter_turns: turns }
  (layer, row, column) = place
  camera.on_screen(camera.flatten(position_of(Place { layer, row, column }, widths[display])))
}

pub fn point_to(tab: BrowserTab, point: Point) { tab.point_at(css("canvas"), point.x, point.y) }

pub fn click_place(tab: BrowserTab, place: (Int, Int, Int), turns: F64 = 0.0) {
  point_to(tab, pixel_of(tab, place, turns: turns))
  tab.pointer_down()
  tab.pointer_up()
}

// Where the first orange of a crate is drawn, or would be.
pub fn pixel_of_crate(tab: BrowserTab, crate: Int) -> Point {
  box = tab.bounding_box(css("canvas"))
  size = Point { x: box.width, y: box.height }
  crates_corner(size) + Point { x: F64(crate) * crate_spacing + 1.5, y: -3.4 } * crates_scale(size)
}

// Finishes Monday's pyramid, which takes 14 of the 24 crated oranges.
pub fn build_pyramid(tab: BrowserTab) {
  for place in places(5).filter(place => place.layer >= 2) {
    click_place(tab, (place.layer, place.row, place.column))
  }
}

// Whether the canvas shows orange peel, in a place, near its top.
pub fn shows_fruit(tab: BrowserTab, place: (Int, Int, Int), turns: F64 = 0.0) -> Bool {
  is_peel(tab, pixel_of(tab, place, turns: turns))
}

pub fn is_peel(tab: BrowserTab, at: Point) -> Bool {
  color = tab.color_at(css("canvas"), at.x, at.y - 8.0)
  color.r > 200 and color.b < 110
}
