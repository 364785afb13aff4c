import ../rules/helpers { full_stock }
import ../rules/sight { Side, face_toward, is_in_view }

test "the face that a shopper sees is drawn on their side, and in front" {
  (side, turns) = (each(Side.all), each(-4..=4))
  pile = full_stock([5], _ => 900).piles[0]
  camera = Camera { origin: Point {}, scale: 1.0, quarter_turns: F64(turns) }
  for place, _ in pile.fruit {
    at = position_of(place, 5)
    outward = camera.flatten(at).x * if side == :left { -1.0 } else { 1.0 }
    if is_in_view(pile, face_toward(side, turns), place) {
      expect outward > -0.001 and camera.in_room(at).z > -0.001
    }
  }
}
