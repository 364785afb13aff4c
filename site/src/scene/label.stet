// Where the aim's label goes, so that all of it can be read.
import ./area { Area, margin, slide_in }
import ./camera { Point }

// The middle of a label of this size. It goes above the aim, or below it if a plate is in the way,
// or failing that against the nearest plate. It slides in from any edge of the picture.
pub fn place_label(aim: Point, radius: F64, size: Point, picture: Point, plates: [Area]) -> Point {
  rise = radius + 15.0
  against_plates = plates.flat_map(plate => {
    clearance = (plate.size.y + size.y) / 2.0 + margin
    [plate.center.y - clearance, plate.center.y + clearance]
  })

  heights = [aim.y - rise, aim.y + rise] + against_plates.sorted_by(y => (y - aim.y).abs())
  centers = heights.map(y => Point {
    x: slide_in(aim.x, size.x, picture.x),
    y: slide_in(y, size.y, picture.y),
  })

  // Only a picture that's too small to play in has no room at all.
  centers.first_where(center => not plates.any(plate => plate.overlaps(Area { center, size })))
    else centers[0]
}
