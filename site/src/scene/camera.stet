// From a display's own space to the screen. Lengths in that space are in orange radii.
import math { pi }
import ../rules/place { Place, Width }

// A point on the screen, with y pointing down.
pub data Point { x: F64 = 0.0, y: F64 = 0.0 }
pub Point is vector

pub fn Point.dot(self, other: Point) -> F64 { @x * other.x + @y * other.y }
pub fn Point.length(self) -> F64 { @x.hypot(@y) }

// A point in space, measured from the middle of a table's top, with y pointing up.
pub data Position { x: F64 = 0.0, y: F64 = 0.0, z: F64 = 0.0 }
pub Position is vector

pub fn Position.dot(self, other: Position) -> F64 { @x * other.x + @y * other.y + @z * other.z }
pub fn Position.length(self) -> F64 { @dot(self).sqrt() }

// The sine and cosine of the angle at which the camera looks down.
pub const tilt = 0.44
pub const upright = 0.898

// Real layers would be 1.41 apart. A little more makes the lower ones easier to see.
const layer_height = 1.55

pub const table_height = 5.2

pub fn table_radius(width: Width) -> F64 { F64(width - 1) * 1.414 + 1.8 }

pub fn position_of(place: Place, width: Width) -> Position {
  Position {
    x: F64(place.x() - width + 1),
    y: 1.0 + F64(place.layer) * layer_height,
    z: F64(place.z() - width + 1),
  }
}

// `origin` is the middle of the table's top on the screen, and `scale` is an orange's radius there.
pub data Camera { origin: Point, scale: F64, quarter_turns: F64 = 0.0 }

pub fn Camera.angle(self) -> F64 { (@quarter_turns + 0.5) * pi / 2.0 }

// Where a position on the turning display is in the room, whose z points at the viewer.
pub fn Camera.in_room(self, at: Position) -> Position {
  (sine, cosine) = (@angle().sin(), @angle().cos())
  Position { x: at.x * cosine - at.z * sine, y: at.y, z: at.x * sine + at.z * cosine }
}

// Things in the room are painted in this order, so that the nearer hide the farther.
pub fn Position.depth(self) -> F64 { @z * upright + @y * tilt }

// Where a position in the room appears, in orange radii from the display's origin.
pub fn Position.flat(self) -> Point { Point { x: @x, y: @z * tilt - @y * upright } }

pub fn Camera.flatten(self, at: Position) -> Point { @in_room(at).flat() }

pub fn Camera.on_screen(self, flat: Point) -> Point { @origin + flat * @scale }
