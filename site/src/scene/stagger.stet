// Three displays at different heights, which can be larger than in a row or a column.
import ../rules/place { Width }
import ./camera { Camera, Point }
import ./crates { crates_scale, row_height }
import ./extent { awning_height, beside, closely_beside, eye_height, headroom, skyline }
import ./plates { half_plate, plate_depth }

// How far across the picture each of three displays stands: two above one, or in a zigzag.
const staggers = [[0.0, 1.0, 0.5], [0.0, 1.0, 0.0]]

// Each scale that's tried is this much of the one before.
const shrink = 0.99

// The lowest plate may dip this far into the crates, in the radii of their oranges, since `lay_out`
// moves it clear afterward.
const crate_overlap = 0.2

// The stagger that shows the fruit largest. This is none if neither beats the given scale.
pub fn staggered(size: Point, widths: [Width], to_beat: F64) -> List<Camera>? {
  var best: List<Camera>? = none
  for stagger in staggers {
    scale = best.map(cameras => cameras[0].scale) else to_beat
    if largest_fit(size, widths, stagger, scale) is some(cameras) { best = cameras }
  }

  best
}

// Tries one scale after another, from the largest that's narrow enough down to the one to beat.
fn largest_fit(size: Point, widths: [Width], stagger: [F64], to_beat: F64) -> List<Camera>? {
  widest = widths.max() else panic("a shop has no displays")
  var scale = size.x / (2.0 * closely_beside(widest))
  while scale > to_beat {
    if stagger_at(size, widths, stagger, scale) is some(cameras) { return cameras }
    scale *= shrink
  }

  none
}

// Puts each display as high as those before it allow. This is none if they then don't fit.
fn stagger_at(size: Point, widths: [Width], stagger: [F64], scale: F64) -> List<Camera>? {
  var origins = List<Point>(), top = 0.0, bottom = 0.0
  for display, width in widths {
    edge = closely_beside(width)
    var origin = Point { x: edge + stagger[display] * (size.x / scale - 2.0 * edge) }
    for earlier, other in origins {
      apart = (origin.x - other.x).abs()
      origin.y = max(origin.y, other.y + step_down(widths[earlier], width, apart, scale))
    }

    // A shopper's hat may be in front of the awning, and a barrel's foot behind the crates.
    top = min(top, origin.y - max(skyline(width, 0.0) + awning_height(size) / scale, headroom))
    bottom = max(bottom, origin.y + plate_depth(width, scale) + half_plate(scale).y)
    origins.push(origin)
  }

  spare = size.y - (row_height - crate_overlap) * crates_scale(size) - (bottom - top) * scale
  if spare < 0.0 { return none }
  origins.map(origin => Camera {
    origin: origin * scale + Point { y: spare / 2.0 - top * scale },
    scale,
  })
}

// How much lower a display has to stand than one that's this far to its side, for that one's plate
// to cover neither its fruit nor its shoppers' eyes.
fn step_down(upper: Width, lower: Width, apart: F64, scale: F64) -> F64 {
  // Two displays can stand level if their shoppers' backs overlap by no more than a radius.
  if apart >= beside(upper) + beside(lower) - 1.0 { return 0.0 }

  plate = half_plate(scale)
  plate_depth(upper, scale) + plate.y + max(skyline(lower, apart - plate.x), eye_height)
}
