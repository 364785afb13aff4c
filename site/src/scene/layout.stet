// Where the displays stand, on a screen of any shape.
import ../rules/place { Width }
import ./area { Area }
import ./camera { Camera, Point }
import ./crates { crates_height, crates_scale, row_height }
import ./extent {
  above, below, beside, closely_beside, eye_height, headroom, is_on_pile, skyline, summit,
}
import ./plates { half_plate, place_plate, plate_depth, rise_for_plate }

// The floor begins at `horizon`, and there's a width and a camera for each display.
pub data Layout { size: Point, horizon: F64, widths: List<Width>, cameras: List<Camera> }

// The display whose pile a point is on, or else the nearest. Each is measured from the line that
// runs up its middle, since in a column, a tall pile's top is nearer to the table before it than to
// its own.
pub fn Layout.display_at(self, point: Point) -> Size {
  distances = List.filled_by(@cameras.size, display => {
    (camera, width) = (@cameras[display], @widths[display])
    flat = (point - camera.origin) / camera.scale
    if is_on_pile(flat, width) { return 0.0 }
    (flat - Point { y: flat.y.clamp(-summit(width), below(width) - 1.0) }).length()
  })

  distances.find_where(distance => distances.all(other => distance <= other)) else 0
}

// The room, in pixels, that's kept for the awning.
pub fn awning_height(size: Point) -> F64 { (size.y * 0.075).clamp(16.0, 52.0) }

pub fn Layout.plates(self) -> List<Area> {
  List.filled_by(@cameras.size, display => place_plate(@size, @cameras[display], @widths[display]))
}

// How far across the picture each of three displays stands: two above one, or in a zigzag.
const staggers = [[0.0, 1.0, 0.5], [0.0, 1.0, 0.0]]

// A stagger is short of height, so its lowest plate may at first dip this far into the crates, in
// the radii of their oranges. The plate is moved clear afterward.
const crate_overlap = 0.2

// For their plates to fit, a row of three needs about this many pixels across, and a column needs
// oranges of about this radius.
const narrowest_row = 440.0
const smallest_column = 6.6

// Stands the displays in a row or in a column, or staggers three of them in a picture that isn't
// wide, whichever shows the fruit larger.
pub fn lay_out(size: Point, widths: [Width]) -> Layout {
  top = awning_height(size)
  room = Point { x: size.x, y: max(1.0, size.y - top - crates_height(size)) }
  row = in_a_row(room, widths)
  column = in_a_column(room, widths)
  var cameras = if column[0].scale > max(row[0].scale, smallest_column) { column } else { row }
  for edit camera in cameras { camera.origin.y += top }
  if widths.size == 3 and size.x < max(1.4 * size.y, narrowest_row) {
    for stagger in staggers {
      cameras = staggered(size, widths, stagger, cameras[0].scale) else continue
    }
  }

  var rise = 0.0
  for display, camera in cameras {
    rise = max(rise, rise_for_plate(size, camera, widths[display]))
  }

  for edit camera in cameras { camera.origin.y -= rise }
  Layout { size, horizon: cameras[0].origin.y + cameras[0].scale * 0.5, widths, cameras }
}

// A replay's one display, with room for the whole of a shopper on either side, and for the floor in
// front, where the fruit lands.
pub fn lay_out_replay(size: Point, width: Width) -> Layout {
  room = max(1.0, size.y - awning_height(size))
  up = max(above(width), headroom)
  down = up + below(width) + 4.5
  scale = min(size.x / (2.0 * (beside(width) + 0.4)), room / down)
  y = awning_height(size) + (room - down * scale) * 0.62 + up * scale
  camera = Camera { origin: Point { x: size.x / 2.0, y }, scale }
  Layout { size, horizon: y + scale * 0.5, widths: [width], cameras: [camera] }
}

fn in_a_row(room: Point, widths: [Width]) -> List<Camera> {
  widest = widths.max() else panic("a shop has no displays")
  across = widths.map(width => 2.0 * beside(width)).sum()
  down = above(widest) + below(widest)
  scale = min(room.x / across, room.y / down)
  gap = (room.x - across * scale) / F64(widths.size + 1)
  y = (room.y - down * scale) * 0.62 + above(widest) * scale

  var cameras = List<Camera>(), left = gap
  for width in widths {
    cameras.push(Camera { origin: Point { x: left + beside(width) * scale, y }, scale })
    left += 2.0 * beside(width) * scale + gap
  }

  cameras
}

// In a column, a shopper's back may be off the screen, and a pile's top may overlap the floor
// under the display before it.
fn in_a_column(room: Point, widths: [Width]) -> List<Camera> {
  overlap = 1.5
  widest = widths.max() else panic("a shop has no displays")
  down = widths.map(width => above(width) + below(width) - overlap).sum() + overlap
  scale = min(room.x / (2.0 * closely_beside(widest)), room.y / down)

  var cameras = List<Camera>(), top = (room.y - down * scale) * 0.62
  for width in widths {
    cameras.push(Camera { origin: Point { x: room.x / 2.0, y: top + above(width) * scale }, scale })
    top += (above(width) + below(width) - overlap) * scale
  }

  cameras
}

// Tries one scale after another, from the largest that's narrow enough down to the one to beat.
fn staggered(size: Point, widths: [Width], stagger: [F64], to_beat: F64) -> List<Camera>? {
  widest = widths.max() else panic("a shop has no displays")
  var scale = size.x / (2.0 * closely_beside(widest))
  while scale > to_beat {
    if stagger_at(size, widths, stagger, scale) is some(cameras) { return cameras }
    scale *= 0.99
  }

  none
}

// Puts each display as high as those before it allow. This is none if they then don't fit.
fn stagger_at(size: Point, widths: [Width], stagger: [F64], scale: F64) -> List<Camera>? {
  var origins = List<Point>(), top = 0.0, bottom = 0.0
  for display, width in widths {
    edge = closely_beside(width)
    var origin = Point { x: edge + stagger[display] * (size.x / scale - 2.0 * edge) }
    for earlier, other in origins {
      apart = (origin.x - other.x).abs()
      origin.y = max(origin.y, other.y + step_down(widths[earlier], width, apart, scale))
    }

    // A shopper's hat may be in front of the awning, and a barrel's foot behind the crates.
    top = min(top, origin.y - max(skyline(width, 0.0) + awning_height(size) / scale, headroom))
    bottom = max(bottom, origin.y + plate_depth(width, scale) + half_plate(scale).y)
    origins.push(origin)
  }

  spare = size.y - (row_height - crate_overlap) * crates_scale(size) - (bottom - top) * scale
  if spare < 0.0 { return none }
  origins.map(origin => Camera {
    origin: origin * scale + Point { y: spare / 2.0 - top * scale },
    scale,
  })
}

// How much lower a display has to stand than one that's this far to its side, for that one's plate
// to cover neither its fruit nor its shoppers' eyes.
fn step_down(upper: Width, lower: Width, apart: F64, scale: F64) -> F64 {
  if apart >= beside(upper) + beside(lower) - 1.0 { return 0.0 }
  plate = half_plate(scale)
  plate_depth(upper, scale) + plate.y + max(skyline(lower, apart - plate.x), eye_height)
}
