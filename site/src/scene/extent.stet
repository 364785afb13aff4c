// The room that the awning and a display take in the picture, which has to fit what paint/ draws.
import ../rules/place { Place, Width }
import ./camera { Camera, Point, position_of, table_height, table_radius, tilt, upright }

// In pixels. It follows the picture's height, within limits.
pub fn awning_height(size: Point) -> F64 { (size.y * 0.075).clamp(16.0, 52.0) }

// The rest are in orange radii, from a display's origin.

// How far the tallest shopper's eyes and hat are above the origin.
pub const eye_height = 7.3
pub const headroom = 9.6

// A shopper stands this far out from the table's rim, back and all.
const shopper_room = 3.7

// About how far a full pile rises. Each layer is drawn some 1.4 above the one before.
pub fn summit(width: Width) -> F64 { F64(width) * 1.4 }

// How far a full pile rises, this far to the side of its middle.
pub fn skyline(width: Width, aside: F64) -> F64 { summit(width) + min(0.5, 1.0 - aside) }

// How far down the front corner orange ends.
pub fn foot(width: Width) -> F64 {
  corner = position_of(Place { layer: 0, row: width - 1, column: width - 1 }, width)
  Camera { origin: Point {}, scale: 1.0 }.flatten(corner).y + 1.0
}

pub fn is_on_pile(flat: Point, width: Width) -> Bool {
  -skyline(width, flat.x.abs()) <= flat.y <= (table_radius(width) - flat.x.abs()) * tilt
}

// The room for a shopper on either side.
pub fn beside(width: Width) -> F64 { table_radius(width) + shopper_room }

// The same in a narrow picture, where a shopper's back may be off the screen.
pub fn closely_beside(width: Width) -> F64 { beside(width) - 1.0 }

// The room for a full pile, and an orange's height of air over it.
pub fn above(width: Width) -> F64 { summit(width) + 2.0 }

// The room down to the front of the barrel's foot, which is about 0.7 as wide as the table.
pub fn below(width: Width) -> F64 { table_height * upright + table_radius(width) * tilt * 0.7 }
