// Where the displays stand, on a screen of any shape.
import ../rules/place { Width }
import ./camera { Camera, Point, table_height, table_radius, tilt, upright }

// The floor begins at `horizon`, and there's a width and a camera for each display.
pub data Layout { size: Point, horizon: F64, widths: List<Width>, cameras: List<Camera> }

// The display that a point is nearest to. Each is measured from the line that runs up its middle,
// since in a column, a tall pile's top is nearer to the table before it than to its own.
pub fn Layout.display_at(self, point: Point) -> Size {
  distances = List.filled_by(@cameras.size, display => {
    (camera, width) = (@cameras[display], @widths[display])
    flat = (point - camera.origin) / camera.scale
    (flat - Point { y: flat.y.clamp(-summit(width), below(width) - 1.0) }).length()
  })

  distances.find_where(distance => distances.all(other => distance <= other)) else 0
}

// The room, in pixels, that's kept for the awning and for the crates.
pub fn awning_height(size: Point) -> F64 { (size.y * 0.075).clamp(16.0, 52.0) }
pub fn crates_height(size: Point) -> F64 { (size.y * 0.12).clamp(36.0, 84.0) }

// About how far a full pile rises above its origin, in orange radii.
fn summit(width: Width) -> F64 { F64(width) * 1.4 }

// The room that a display needs around its origin, with its shoppers, in orange radii.
fn beside(width: Width) -> F64 { table_radius(width) + 3.7 }
fn above(width: Width) -> F64 { summit(width) + 2.0 }
fn below(width: Width) -> F64 { table_height * upright + table_radius(width) * tilt * 0.7 }

// Stands the displays in a row or in a column, whichever shows the fruit larger.
pub fn lay_out(size: Point, widths: [Width]) -> Layout {
  top = awning_height(size)
  room = Point { x: size.x, y: max(1.0, size.y - top - crates_height(size)) }
  row = in_a_row(room, widths)
  column = in_a_column(room, widths)
  var cameras = if column[0].scale > row[0].scale { column } else { row }
  for edit camera in cameras { camera.origin.y += top }
  Layout { size, horizon: cameras[0].origin.y + cameras[0].scale * 0.5, widths, cameras }
}

fn in_a_row(room: Point, widths: [Width]) -> List<Camera> {
  widest = widths.max() else panic("a shop has no displays")
  across = widths.map(width => 2.0 * beside(width)).sum()
  down = above(widest) + below(widest)
  scale = min(room.x / across, room.y / down)
  gap = (room.x - across * scale) / F64(widths.size + 1)
  y = (room.y - down * scale) * 0.62 + above(widest) * scale

  var cameras = List<Camera>(), left = gap
  for width in widths {
    cameras.push(Camera { origin: Point { x: left + beside(width) * scale, y }, scale })
    left += 2.0 * beside(width) * scale + gap
  }

  cameras
}

// In a column, a shopper's back may be off the screen, and a pile's top may overlap the floor
// under the display before it.
fn in_a_column(room: Point, widths: [Width]) -> List<Camera> {
  overlap = 1.5
  widest = widths.max() else panic("a shop has no displays")
  down = widths.map(width => above(width) + below(width) - overlap).sum() + overlap
  scale = min(room.x / (2.0 * (beside(widest) - 1.0)), room.y / down)

  var cameras = List<Camera>(), top = (room.y - down * scale) * 0.62
  for width in widths {
    cameras.push(Camera { origin: Point { x: room.x / 2.0, y: top + above(width) * scale }, scale })
    top += (above(width) + below(width) - overlap) * scale
  }

  cameras
}
