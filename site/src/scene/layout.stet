// Where the displays stand, on a screen of any shape.
import ../rules/place { Width }
import ./area { Area }
import ./camera { Camera, Point }
import ./crates { crates_height }
import ./extent { above, awning_height, below, beside, closely_beside, is_on_pile, summit }
import ./plates { place_plate, rise_for_plate }
import ./stagger { staggered }

// There's a width and a camera for each display.
pub data Layout { size: Point, widths: List<Width>, cameras: List<Camera> }

// Where the floor meets the wall, in pixels from the top. It runs behind the first display's table.
pub fn Layout.horizon(self) -> F64 { @cameras[0].origin.y + @cameras[0].scale * 0.5 }

pub fn Layout.plates(self) -> List<Area> {
  List.filled_by(@cameras.size, display => place_plate(@size, @cameras[display], @widths[display]))
}

// The display whose pile a point is on, or else the nearest. Each is measured from the line that
// runs up its middle, since in a column, a tall pile's top is nearer to the table before it than to
// its own.
pub fn Layout.display_at(self, point: Point) -> Size {
  distances = List.filled_by(@cameras.size, display => {
    (camera, width) = (@cameras[display], @widths[display])
    flat = (point - camera.origin) / camera.scale
    if is_on_pile(flat, width) { return 0.0 }
    (flat - Point { y: flat.y.clamp(-summit(width), below(width) - 1.0) }).length()
  })

  distances.find_where(distance => distances.all(other => distance <= other)) else 0
}

// How much of the spare height goes above the displays. It's more than half, so they stand a little
// below the middle, with more wall than floor.
pub fn gap_above(spare: F64) -> F64 { spare * 0.62 }

// For their plates to fit, a row of three needs about this many pixels across, and a column needs
// oranges of about this radius.
const narrowest_row = 440.0
const smallest_column = 6.6

// A picture whose width is this many times its height is wide.
const wide_shape = 1.4

// Stands the displays in a row, or in a column if that shows the fruit larger and its plates fit.
// Three may be staggered instead, if that's larger still, unless the picture is both wide in shape
// and as broad as their row needs. They all then move up, if a plate is short of room.
pub fn lay_out(size: Point, widths: [Width]) -> Layout {
  top = awning_height(size)
  room = Point { x: size.x, y: max(1.0, size.y - top - crates_height(size)) }
  row = in_a_row(room, widths)
  column = in_a_column(room, widths)
  var cameras = if column[0].scale > max(row[0].scale, smallest_column) { column } else { row }
  for edit camera in cameras { camera.origin.y += top }
  if widths.size == 3 and size.x < max(wide_shape * size.y, narrowest_row) {
    cameras = staggered(size, widths, cameras[0].scale) else cameras
  }

  var rise = 0.0
  for display, camera in cameras {
    rise = max(rise, rise_for_plate(size, camera, widths[display]))
  }

  for edit camera in cameras { camera.origin.y -= rise }
  Layout { size, widths, cameras }
}

fn in_a_row(room: Point, widths: [Width]) -> List<Camera> {
  widest = widths.max() else panic("a shop has no displays")
  across = widths.map(width => 2.0 * beside(width)).sum()
  down = above(widest) + below(widest)
  scale = min(room.x / across, room.y / down)
  gap = (room.x - across * scale) / F64(widths.size + 1)
  y = gap_above(room.y - down * scale) + above(widest) * scale

  var cameras = List<Camera>(), left = gap
  for width in widths {
    cameras.push(Camera { origin: Point { x: left + beside(width) * scale, y }, scale })
    left += 2.0 * beside(width) * scale + gap
  }

  cameras
}

// In a column, a pile's top may overlap the floor under the display before it, by `overlap` radii.
fn in_a_column(room: Point, widths: [Width]) -> List<Camera> {
  overlap = 1.5
  widest = widths.max() else panic("a shop has no displays")
  down = widths.map(width => above(width) + below(width) - overlap).sum() + overlap
  scale = min(room.x / (2.0 * closely_beside(widest)), room.y / down)

  var cameras = List<Camera>(), top = gap_above(room.y - down * scale)
  for width in widths {
    cameras.push(Camera { origin: Point { x: room.x / 2.0, y: top + above(width) * scale }, scale })
    top += (above(width) + below(width) - overlap) * scale
  }

  cameras
}
