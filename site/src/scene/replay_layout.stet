// How a replay is framed. It has one display, and no crates or plate.
import ../rules/place { Width }
import ./camera { Camera, Point }
import ./extent { above, awning_height, below, beside, headroom }
import ./layout { Layout, gap_above }

// The floor that's kept in front of the barrel, in orange radii. It's where fallen fruit comes to
// rest, though some of a large avalanche may roll farther.
const landing_room = 4.5

// What's added on each side, so that the whole of a shopper is inside the picture.
const side_margin = 0.4

pub fn lay_out_replay(size: Point, width: Width) -> Layout {
  room = max(1.0, size.y - awning_height(size))
  up = max(above(width), headroom)
  down = up + below(width) + landing_room
  scale = min(size.x / (2.0 * (beside(width) + side_margin)), room / down)
  y = awning_height(size) + gap_above(room - down * scale) + up * scale
  camera = Camera { origin: Point { x: size.x / 2.0, y }, scale }
  Layout { size, widths: [width], cameras: [camera] }
}
