// Where the displays stand, on a screen of any shape.
import ../rules/place { Place, Width }
import ./area { Area, slide_in }
import ./camera { Camera, Point, position_of, table_height, table_radius, tilt, upright }
import ./crates { crates_height, crates_scale, crates_top, row_height }

// The floor begins at `horizon`, and there's a width and a camera for each display.
pub data Layout { size: Point, horizon: F64, widths: List<Width>, cameras: List<Camera> }

// The display whose pile a point is on, or else the nearest. Each is measured from the line that
// runs up its middle, since in a column, a tall pile's top is nearer to the table before it than to
// its own.
pub fn Layout.display_at(self, point: Point) -> Size {
  distances = List.filled_by(@cameras.size, display => {
    (camera, width) = (@cameras[display], @widths[display])
    flat = (point - camera.origin) / camera.scale
    if is_on_pile(flat, width) { return 0.0 }
    (flat - Point { y: flat.y.clamp(-summit(width), below(width) - 1.0) }).length()
  })

  distances.find_where(distance => distances.all(other => distance <= other)) else 0
}

// The room, in pixels, that's kept for the awning.
pub fn awning_height(size: Point) -> F64 { (size.y * 0.075).clamp(16.0, 52.0) }

pub fn plate_font_size(scale: F64) -> F64 { (scale * 0.7).clamp(11.0, 17.0) }

// In pixels. It holds the two arrows of style.css, and the pile's height between them.
fn plate_size(scale: F64) -> Point {
  Point { x: 84.0 + 3.2 * plate_font_size(scale), y: 4.0 + 2.1 * plate_font_size(scale) }
}

// From the middle of a plate to its corner, in orange radii.
fn half_plate(scale: F64) -> Point { plate_size(scale) / (2.0 * scale) }

// How far from fruit the middle of a plate has to be, in orange radii. The canvas may be stretched
// by half a pixel, to fill its box.
fn plate_clearance(scale: F64) -> F64 { half_plate(scale).y + 0.5 / scale }

// How far below a display's origin its front corner orange ends, in orange radii.
fn foot(width: Width) -> F64 {
  corner = position_of(Place { layer: 0, row: width - 1, column: width - 1 }, width)
  Camera { origin: Point {}, scale: 1.0 }.flatten(corner).y + 1.0
}

// How far below a display's origin the middle of its plate is, in orange radii. The plate shrinks
// less than the fruit does, so it's centered between this pile and the next, or just clears this.
fn plate_depth(width: Width, scale: F64) -> F64 {
  max(table_radius(width) * tilt + 1.4, foot(width) + plate_clearance(scale))
}

// From a display's fruit down to the crates', in orange radii.
fn room_for_plate(size: Point, camera: Camera, width: Width) -> F64 {
  (crates_top(size) - camera.origin.y) / camera.scale - foot(width)
}

// A plate that's short of room goes halfway between its fruit and the crates.
pub fn Layout.plates(self) -> List<Area> {
  List.filled_by(@cameras.size, display => {
    (camera, width) = (@cameras[display], @widths[display])
    halfway = foot(width) + room_for_plate(@size, camera, width) / 2.0
    at = camera.on_screen(Point { y: min(plate_depth(width, camera.scale), halfway) })
    size = plate_size(camera.scale)
    Area { center: Point { ..at, x: slide_in(at.x, size.x, @size.x) }, size }
  })
}

// How far a full pile rises above its origin, this far to the side of its middle.
fn skyline(width: Width, aside: F64) -> F64 { summit(width) + min(0.5, 1.0 - aside) }

fn is_on_pile(flat: Point, width: Width) -> Bool {
  -skyline(width, flat.x.abs()) <= flat.y <= (table_radius(width) - flat.x.abs()) * tilt
}

// About how far a full pile rises above its origin, in orange radii.
fn summit(width: Width) -> F64 { F64(width) * 1.4 }

// The room that a display needs around its origin, with its shoppers, in orange radii.
fn beside(width: Width) -> F64 { table_radius(width) + 3.7 }
fn above(width: Width) -> F64 { summit(width) + 2.0 }
fn below(width: Width) -> F64 { table_height * upright + table_radius(width) * tilt * 0.7 }

// How far the tallest shopper's eyes and hat are above a display's origin.
const eye_height = 7.3
const headroom = 9.6

// How far across the picture each of three displays stands: two above one, or in a zigzag.
const staggers = [[0.0, 1.0, 0.5], [0.0, 1.0, 0.0]]

// A stagger is short of height, so its lowest plate may at first dip this far into the crates, in
// the radii of their oranges. The plate is moved clear afterward.
const crate_overlap = 0.2

// For their plates to fit, a row of three needs about this many pixels across, and a column needs
// oranges of about this radius.
const narrowest_row = 440.0
const smallest_column = 6.6

// Stands the displays in a row or in a column, or staggers three of them in a picture that isn't
// wide, whichever shows the fruit larger.
pub fn lay_out(size: Point, widths: [Width]) -> Layout {
  top = awning_height(size)
  room = Point { x: size.x, y: max(1.0, size.y - top - crates_height(size)) }
  row = in_a_row(room, widths)
  column = in_a_column(room, widths)
  var cameras = if column[0].scale > max(row[0].scale, smallest_column) { column } else { row }
  for edit camera in cameras { camera.origin.y += top }
  if widths.size == 3 and size.x < max(1.4 * size.y, narrowest_row) {
    for stagger in staggers {
      cameras = staggered(size, widths, stagger, cameras[0].scale) else continue
    }
  }

  rise = rise_for_plates(size, widths, cameras)
  for edit camera in cameras { camera.origin.y -= rise }
  Layout { size, horizon: cameras[0].origin.y + cameras[0].scale * 0.5, widths, cameras }
}

// How far the displays have to move up, for a plate to fit between each one's fruit and the crates.
fn rise_for_plates(size: Point, widths: [Width], cameras: [Camera]) -> F64 {
  var rise = 0.0
  for display, camera in cameras {
    lack = 2.0 * plate_clearance(camera.scale) - room_for_plate(size, camera, widths[display])
    rise = max(rise, lack * camera.scale)
  }

  rise
}

// A replay's one display, with room for the whole of a shopper on either side, and for the floor in
// front, where the fruit lands.
pub fn lay_out_replay(size: Point, width: Width) -> Layout {
  room = max(1.0, size.y - awning_height(size))
  up = max(above(width), headroom)
  down = up + below(width) + 4.5
  scale = min(size.x / (2.0 * (beside(width) + 0.4)), room / down)
  y = awning_height(size) + (room - down * scale) * 0.62 + up * scale
  camera = Camera { origin: Point { x: size.x / 2.0, y }, scale }
  Layout { size, horizon: y + scale * 0.5, widths: [width], cameras: [camera] }
}

fn in_a_row(room: Point, widths: [Width]) -> List<Camera> {
  widest = widths.max() else panic("a shop has no displays")
  across = widths.map(width => 2.0 * beside(width)).sum()
  down = above(widest) + below(widest)
  scale = min(room.x / across, room.y / down)
  gap = (room.x - across * scale) / F64(widths.size + 1)
  y = (room.y - down * scale) * 0.62 + above(widest) * scale

  var cameras = List<Camera>(), left = gap
  for width in widths {
    cameras.push(Camera { origin: Point { x: left + beside(width) * scale, y }, scale })
    left += 2.0 * beside(width) * scale + gap
  }

  cameras
}

// In a column, a shopper's back may be off the screen, and a pile's top may overlap the floor
// under the display before it.
fn in_a_column(room: Point, widths: [Width]) -> List<Camera> {
  overlap = 1.5
  widest = widths.max() else panic("a shop has no displays")
  down = widths.map(width => above(width) + below(width) - overlap).sum() + overlap
  scale = min(room.x / (2.0 * (beside(widest) - 1.0)), room.y / down)

  var cameras = List<Camera>(), top = (room.y - down * scale) * 0.62
  for width in widths {
    cameras.push(Camera { origin: Point { x: room.x / 2.0, y: top + above(width) * scale }, scale })
    top += (above(width) + below(width) - overlap) * scale
  }

  cameras
}

// Tries one scale after another, from the largest that's narrow enough down to the one to beat.
fn staggered(size: Point, widths: [Width], stagger: [F64], to_beat: F64) -> List<Camera>? {
  widest = widths.max() else panic("a shop has no displays")
  var scale = size.x / (2.0 * (beside(widest) - 1.0))
  while scale > to_beat {
    if stagger_at(size, widths, stagger, scale) is some(cameras) { return cameras }
    scale *= 0.99
  }

  none
}

// Puts each display as high as those before it allow. This is none if they then don't fit.
fn stagger_at(size: Point, widths: [Width], stagger: [F64], scale: F64) -> List<Camera>? {
  var origins = List<Point>(), top = 0.0, bottom = 0.0
  for display, width in widths {
    edge = beside(width) - 1.0
    var origin = Point { x: edge + stagger[display] * (size.x / scale - 2.0 * edge) }
    for earlier, other in origins {
      apart = (origin.x - other.x).abs()
      origin.y = max(origin.y, other.y + step_down(widths[earlier], width, apart, scale))
    }

    // A shopper's hat may be in front of the awning, and a barrel's foot behind the crates.
    top = min(top, origin.y - max(skyline(width, 0.0) + awning_height(size) / scale, headroom))
    bottom = max(bottom, origin.y + plate_depth(width, scale) + half_plate(scale).y)
    origins.push(origin)
  }

  spare = size.y - (row_height - crate_overlap) * crates_scale(size) - (bottom - top) * scale
  if spare < 0.0 { return none }
  origins.map(origin => Camera {
    origin: origin * scale + Point { y: spare / 2.0 - top * scale },
    scale,
  })
}

// How much lower a display has to stand than one that's this far to its side, for that one's plate
// to cover neither its fruit nor its shoppers' eyes.
fn step_down(upper: Width, lower: Width, apart: F64, scale: F64) -> F64 {
  if apart >= beside(upper) + beside(lower) - 1.0 { return 0.0 }
  plate = half_plate(scale)
  plate_depth(upper, scale) + plate.y + max(skyline(lower, apart - plate.x), eye_height)
}
