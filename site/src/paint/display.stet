// One display, with its fruit and its shoppers. Lengths are in orange radii.
import browser
import ../rules/pile { Pile }
import ../rules/place { Place }
import ../rules/stock { Orange }
import ../scene/camera { Camera, Point, Position, position_of, table_height, tilt }
import ../scene/peril { Peril, peril_of }
import ../scene/pose { Pose }
import ../scene/tumble { Ball, Tumble }
import ./oranges { paint_orange, paint_wedge }
import ./shapes { Pen, arc, disc, oval, placed }
import ./shoppers { paint_shopper }
import ./stand { paint_table }

// All that's needed to paint a display.
pub data Tableau {
  camera: Camera,
  pile: Pile,
  seconds: F64,
  // Each shopper comes with the point that their reaching hand has got to.
  shoppers: List<(Pose, Point)> = [],
  tumbles: List<Tumble> = [],
  // How far above its place each orange is, while it's being put down.
  drops: Map<Place, F64> = Map(),
}

// Standing and tumbling fruit are sorted together, since either may hide the other.
type Piece = standing(Place) | tumbling(Ball, opacity: F64)

pub fn paint_display(pen: Pen, tableau: Tableau, oranges: [Orange]) {
  pieces = pieces_of(tableau)
  placed(pen, tableau.camera.origin, tableau.camera.scale, () => {
    paint_pieces(pen, tableau, oranges, pieces.filter(((at, _)) => at.y < 0.0 and at.z < 2.0))
    paint_table(pen, tableau.camera, tableau.pile.width)
    paint_shadows(pen, pieces)
    paint_pieces(pen, tableau, oranges, pieces.filter(((at, _)) => at.y >= 0.0))
    paint_flies(pen, tableau, oranges)
    for (pose, hand) in tableau.shoppers { paint_shopper(pen, pose, hand, oranges) }
    paint_pieces(pen, tableau, oranges, pieces.filter(((at, _)) => at.y < 0.0 and at.z >= 2.0))
  })
}

// Everything that's to be painted, with its position in the room, from the back to the front.
fn pieces_of(tableau: Tableau) -> List<(Position, Piece)> {
  pile = tableau.pile
  var pieces = List<(Position, Piece)>()
  for place in pile.fruit.keys() + pile.braces.keys().filter(place => not pile.fruit.has(place)) {
    pieces.push((tableau.camera.in_room(position_of(place, pile.width)), :standing(place)))
  }

  for tumble in tableau.tumbles {
    for ball in tumble.balls { pieces.push((ball.at, :tumbling(ball, tumble.opacity()))) }
  }

  pieces.sort_by(((at, _)) => at.depth())
  pieces
}

fn paint_shadows(pen: Pen, pieces: [(Position, Piece)]) {
  for (at, piece) in pieces {
    if piece is :standing(place) and place.layer == 0 {
      oval(pen, at.x, at.z * tilt, 1.15, 1.15 * tilt, "#1c4426")
    }
  }
}

fn paint_pieces(pen: Pen, tableau: Tableau, oranges: [Orange], pieces: [(Position, Piece)]) {
  visits = tableau.shoppers.map(((pose, _)) => pose.visit)
  for (_, piece) in pieces {
    match piece {
      :standing(place) =>
        paint_place(pen, tableau, oranges, place, peril_of(place, tableau.pile, visits))
      :tumbling(ball, opacity) => paint_ball(pen, ball, opacity)
    }
  }
}

fn paint_ball(pen: Pen, ball: Ball, opacity: F64) {
  pen.global_alpha = opacity
  if ball.at.y < 0.0 {
    shadow = Position { ..ball.at, y: -table_height }.flat()
    oval(pen, shadow.x, shadow.y, 1.0, tilt, "rgb(40 30 20 / 0.25)")
  }

  paint_orange(pen, ball.at.flat(), ball.id, ball.freshness, roll: ball.roll)
  pen.global_alpha = 1
}

// How far an orange trembles, and the color that it's washed with.
table alarm_at(peril: Peril) -> (F64, Str?) {
  :safe       => (0.0, none)
  :threatened => (0.025, "rgb(235 20 40 / 0.3)")
  :teetering  => (0.09, "rgb(235 10 40 / 0.52)")
}

fn paint_place(pen: Pen, tableau: Tableau, oranges: [Orange], place: Place, peril: Peril) {
  pile = tableau.pile
  (tremble, wash) = alarm_at(peril)
  phase = tableau.seconds * 34.0 + F64(place.x() * 3 + place.z() * 5)
  at = tableau.camera.flatten(position_of(place, pile.width))
    + Point { x: phase.sin(), y: (phase * 0.7).cos() * 0.5 } * tremble
    - Point { y: 1.2 * (tableau.drops.get(place) else 0.0) }

  if pile.fruit.get(place) is some(id) {
    paint_orange(pen, at, id, oranges[id].freshness)
    if wash is some(color) {
      disc(pen, at.x, at.y, 1.0, color)
      arc(pen, at, 0.96, 0.1, "#9e0f1e")
    }
  } else {
    disc(pen, at.x, at.y, 0.85, "rgb(40 15 0 / 0.55)")
  }

  if pile.braces.get(place) == some(:wedge) { paint_wedge(pen, at, not pile.fruit.has(place)) }
}

// Flies give away mold that can't be seen. There's one for each moldy orange, up to a swarm.
fn paint_flies(pen: Pen, tableau: Tableau, oranges: [Orange]) {
  moldy = tableau.pile.fruit.count((_, id) => oranges[id].is_moldy())
  top = -1.4 * F64(tableau.pile.height()) - 0.8
  for fly in 0..min(moldy, 9) {
    phase = tableau.seconds * (2.0 + 0.23 * F64(fly)) + F64(fly) * 2.4
    (x, y) = (phase.sin() * 3.2, top + (phase * 1.7).cos() * 1.1)
    for wing in [-1.0, 1.0] {
      oval(pen, x + wing * 0.2, y - 0.2, 0.24, 0.12, "rgb(255 255 255 / 0.85)", angle: -wing * 0.6)
    }

    oval(pen, x, y, 0.22, 0.17, "#15110e")
  }
}
