// Where the aim's label goes, so that all of it can be read.
import ./camera { Point }

// The pixels that are kept between a label and a plate or an edge that it's pushed against.
const margin = 2.0

// An upright rectangle on the screen, in pixels.
pub data Area { center: Point, size: Point }

pub fn Area.overlaps(self, other: Area) -> Bool {
  (apart, touching) = (@center - other.center, (@size + other.size) / 2.0)
  apart.x.abs() < touching.x and apart.y.abs() < touching.y
}

// This is 0 for a point that's inside.
pub fn Area.distance(self, point: Point) -> F64 {
  (apart, half) = (point - @center, @size / 2.0)
  max(apart.x.abs() - half.x, 0.0).hypot(max(apart.y.abs() - half.y, 0.0))
}

// The middle of a label of this size. It goes above the aim, or below it if a plate is in the way,
// or failing that against the nearest plate. It slides in from any edge of the picture.
pub fn place_label(aim: Point, radius: F64, size: Point, picture: Point, plates: [Area]) -> Point {
  rise = radius + 15.0
  against_plates = plates.flat_map(plate => {
    clearance = (plate.size.y + size.y) / 2.0 + margin
    [plate.center.y - clearance, plate.center.y + clearance]
  })

  heights = [aim.y - rise, aim.y + rise] + against_plates.sorted_by(y => (y - aim.y).abs())
  centers = heights.map(y => Point {
    x: slide_in(aim.x, size.x, picture.x),
    y: slide_in(y, size.y, picture.y),
  })

  // Only a picture that's too small to play in has no room at all.
  centers.first_where(center => not plates.any(plate => plate.overlaps(Area { center, size })))
    else centers[0]
}

// The nearest that something's middle can be to `middle`, with all its length inside the room.
pub fn slide_in(middle: F64, length: F64, room: F64) -> F64 {
  inset = length / 2.0 + margin
  max(inset, min(middle, room - inset))
}
