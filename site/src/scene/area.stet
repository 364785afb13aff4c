// Rectangles on the screen, such as the plates and the label.
import ./camera { Point }

// The pixels that are kept between an area and an edge, or another, that it's pushed against.
pub const margin = 2.0

// An upright rectangle on the screen, in pixels.
pub data Area { center: Point, size: Point }

pub fn Area.overlaps(self, other: Area) -> Bool {
  (apart, touching) = (@center - other.center, (@size + other.size) / 2.0)
  apart.x.abs() < touching.x and apart.y.abs() < touching.y
}

// This is 0 for a point that's inside.
pub fn Area.distance(self, point: Point) -> F64 {
  (apart, half) = (point - @center, @size / 2.0)
  max(apart.x.abs() - half.x, 0.0).hypot(max(apart.y.abs() - half.y, 0.0))
}

// The nearest that something's middle can be to `middle`, with all its length inside the room.
pub fn slide_in(middle: F64, length: F64, room: F64) -> F64 {
  inset = length / 2.0 + margin
  max(inset, min(middle, room - inset))
}
