// One display, with its fruit and its shoppers. Lengths are in orange radii.
import browser
import ../rules/pile { Pile }
import ../rules/place { Place }
import ../rules/stock { Orange }
import ../scene/camera { Camera, Point, Position, position_of, tilt }
import ../scene/peril { Peril, peril_of }
import ../scene/pose { Pose }
import ./oranges { paint_orange, paint_wedge }
import ./shapes { Pen, arc, disc, oval, placed }
import ./shoppers { paint_shopper }
import ./stand { paint_table }

// All that's needed to paint a display. Each shopper comes with the place of their reaching hand.
pub data Tableau { camera: Camera, pile: Pile, shoppers: List<(Pose, Point)>, seconds: F64 }

pub fn paint_display(pen: Pen, tableau: Tableau, oranges: [Orange]) {
  placed(pen, tableau.camera.origin, tableau.camera.scale, () => {
    paint_table(pen, tableau.camera, tableau.pile.width)
    paint_pile(pen, tableau, oranges)
    paint_flies(pen, tableau, oranges)
    for (pose, hand) in tableau.shoppers { paint_shopper(pen, pose, hand, oranges) }
  })
}

fn paint_pile(pen: Pen, tableau: Tableau, oranges: [Orange]) {
  camera = tableau.camera
  pile = tableau.pile
  firm = pile.fruit.keys() + pile.braces.keys().filter(place => not pile.fruit.has(place))
  for place in firm.filter(place => place.layer == 0) {
    at = camera.flatten(Position { ..position_of(place, pile.width), y: 0.0 })
    oval(pen, at.x, at.y, 1.15, 1.15 * tilt, "#1c4426")
  }

  visits = tableau.shoppers.map(((pose, _)) => pose.visit)
  for place in firm.sorted_by(
    place => camera.depth(position_of(place, pile.width)).ordered_bits()
  ) {
    paint_place(pen, tableau, oranges, place, peril_of(place, pile, visits))
  }
}

// How far an orange trembles, and the color that it's washed with.
table alarm_at(peril: Peril) -> (F64, Str?) {
  :safe       => (0.0, none)
  :threatened => (0.025, "rgb(235 20 40 / 0.3)")
  :teetering  => (0.09, "rgb(235 10 40 / 0.52)")
}

fn paint_place(pen: Pen, tableau: Tableau, oranges: [Orange], place: Place, peril: Peril) {
  pile = tableau.pile
  (tremble, wash) = alarm_at(peril)
  phase = tableau.seconds * 34.0 + F64(place.x() * 3 + place.z() * 5)
  at = tableau.camera.flatten(position_of(place, pile.width))
    + Point { x: phase.sin(), y: (phase * 0.7).cos() * 0.5 } * tremble

  if pile.fruit.get(place) is some(id) {
    paint_orange(pen, at, id, oranges[id].freshness)
    if wash is some(color) {
      disc(pen, at.x, at.y, 1.0, color)
      arc(pen, at, 0.96, 0.1, "#9e0f1e")
    }
  } else {
    disc(pen, at.x, at.y, 0.85, "rgb(40 15 0 / 0.55)")
  }

  if pile.braces.get(place) == some(:wedge) { paint_wedge(pen, at, not pile.fruit.has(place)) }
}

// Flies give away mold that can't be seen. There's one for each moldy orange, up to a swarm.
fn paint_flies(pen: Pen, tableau: Tableau, oranges: [Orange]) {
  moldy = tableau.pile.fruit.count((_, id) => oranges[id].is_moldy())
  top = -1.4 * F64(tableau.pile.height()) - 0.8
  for fly in 0..min(moldy, 9) {
    phase = tableau.seconds * (2.0 + 0.23 * F64(fly)) + F64(fly) * 2.4
    (x, y) = (phase.sin() * 3.2, top + (phase * 1.7).cos() * 1.1)
    for wing in [-1.0, 1.0] {
      oval(pen, x + wing * 0.2, y - 0.2, 0.24, 0.12, "rgb(255 255 255 / 0.85)", angle: -wing * 0.6)
    }

    oval(pen, x, y, 0.22, 0.17, "#15110e")
  }
}
