// The row of crates along the bottom of the picture. Lengths are in the radii of its oranges,
// unless they're said to be in pixels.
import ./camera { Point }

pub const crate_count = 3
pub const crate_width = 13.0
pub const crate_height = 4.5
const crate_gap = 1.5

// From one crate to the next.
pub const crate_spacing = crate_width + crate_gap

// The spare wedges stand in the same row, after the crates.
pub const wedges_start = F64(crate_count) * crate_spacing
const row_width = wedges_start + 7.5

// The floor that shows at each end of the row, at the least, and in front of it.
const floor_beside = 1.5
const floor_in_front = 0.8

// A full crate's back row has its middles level with the rim, so its top is a radius above that.
// This has a tenth of a radius to spare.
const full_height = crate_height + 1.1

// From the bottom of the picture to the top of a full crate.
pub const row_height = floor_in_front + full_height

// The strip that's kept for the row is that high, rounded up.
const strip_height = row_height.ceil()

// The height of that strip, in pixels.
pub fn crates_height(size: Point) -> F64 { (size.y * 0.12).clamp(36.0, 84.0) }

// The radius of an orange in the crates, in pixels. It's the largest at which the row fits.
pub fn crates_scale(size: Point) -> F64 {
  min(crates_height(size) / strip_height, size.x / (row_width + 2.0 * floor_beside))
}

// The pixel at the bottom left corner of the first crate.
pub fn crates_corner(size: Point) -> Point {
  bottom_middle = Point { x: size.x / 2.0, y: size.y }
  bottom_middle - Point { x: row_width / 2.0, y: floor_in_front } * crates_scale(size)
}

// The top of a full crate's fruit, in pixels from the top of the picture.
pub fn crates_top(size: Point) -> F64 { crates_corner(size).y - full_height * crates_scale(size) }

// Whether a point is on the row of crates. Each crate has half of the gap on either side of it.
pub fn is_on_crates(size: Point, point: Point) -> Bool {
  across = (point.x - crates_corner(size).x) / crates_scale(size)
  0.0 <= across + crate_gap / 2.0 <= wedges_start and crates_top(size) <= point.y <= size.y
}
