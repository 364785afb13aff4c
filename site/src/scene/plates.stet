// The size and the place of a display's plate, which holds the arrows that turn it.
import ../rules/place { Width }
import ./area { Area, slide_in }
import ./camera { Camera, Point, table_radius, tilt }
import ./crates { crates_top }
import ./extent { foot }

// These are in pixels. The plate's view hands them to style.css, which has no copy of them.
pub const arrow_width = 40.0
pub const rim_width = 2.0

// How far a tap may miss an arrow by.
pub const fingertip_radius = 15.0

// The room inside a plate's rim for words such as "5 high", as multiples of their font's size.
const words_width = 3.2
const words_height = 2.1

// Where there's room, a plate's middle is on the barrel, this many orange radii under the front of
// the table's top.
const drop_below_table = 1.4

// The words follow the size of the fruit, but stay readable, and never loom.
pub fn plate_font_size(scale: F64) -> F64 { (scale * 0.7).clamp(11.0, 17.0) }

// In pixels.
fn plate_size(scale: F64) -> Point {
  Point {
    x: 2.0 * (rim_width + arrow_width) + words_width * plate_font_size(scale),
    y: 2.0 * rim_width + words_height * plate_font_size(scale),
  }
}

// From the middle of a plate to its corner, in orange radii.
pub fn half_plate(scale: F64) -> Point { plate_size(scale) / (2.0 * scale) }

// How far from fruit the middle of a plate has to be, in orange radii. The canvas may be stretched
// by half a pixel, to fill its box.
fn plate_clearance(scale: F64) -> F64 { half_plate(scale).y + 0.5 / scale }

// How far below a display's origin the middle of its plate is, in orange radii. The plate shrinks
// less than the fruit does, so it's centered between this pile and the next, or just clears this.
pub fn plate_depth(width: Width, scale: F64) -> F64 {
  max(table_radius(width) * tilt + drop_below_table, foot(width) + plate_clearance(scale))
}

// From a display's fruit down to the crates', in orange radii.
fn room_for_plate(size: Point, camera: Camera, width: Width) -> F64 {
  (crates_top(size) - camera.origin.y) / camera.scale - foot(width)
}

// How many pixels a display has to move up, for its plate to fit between its fruit and the crates.
// This is negative if there's room to spare.
pub fn rise_for_plate(size: Point, camera: Camera, width: Width) -> F64 {
  (2.0 * plate_clearance(camera.scale) - room_for_plate(size, camera, width)) * camera.scale
}

// A plate that's short of room goes halfway between its fruit and the crates.
pub fn place_plate(size: Point, camera: Camera, width: Width) -> Area {
  halfway = foot(width) + room_for_plate(size, camera, width) / 2.0
  at = camera.on_screen(Point { y: min(plate_depth(width, camera.scale), halfway) })
  plate = plate_size(camera.scale)
  Area { center: Point { ..at, x: slide_in(at.x, plate.x, size.x) }, size: plate }
}
