import random
import ./helpers { at, full_stock }
import ./place { places }

fn seen(pile: Pile, face: Face) -> List<Place> {
  pile.fruit.keys().filter(place => is_in_view(pile, face, place))
}

test "each face of a full pyramid shows its own triangle, and nothing else" {
  pile = full_stock([5], _ => 1000).piles[0]
  expect seen(pile, :north) == places(5).filter(place => place.row == 0)
  expect seen(pile, :west) == places(5).filter(place => place.column == 0)
  expect seen(pile, :south) == places(5).filter(place => place.row + place.layer == 4)
  expect seen(pile, :east) == places(5).filter(place => place.column + place.layer == 4)
}

test "a hole shows the orange behind it, and no further" {
  var stock = full_stock([5], _ => 1000)
  expect not is_in_view(stock.piles[0], :north, at(0, 1, 2).place)
  _ = stock.pull(at(0, 0, 2), :shopper)
  expect is_in_view(stock.piles[0], :north, at(0, 1, 2).place)
  expect not is_in_view(stock.piles[0], :north, at(0, 2, 2).place)
  expect not is_in_view(stock.piles[0], :west, at(0, 1, 2).place)
}

test "all of a flat top can be seen" {
  var stock = full_stock([3], _ => 1000)
  _ = stock.pull(at(2, 0, 0), :grocer)
  expect seen(stock.piles[0], :south).count(place => place.layer == 1) == 4
  expect seen(stock.piles[0], :south).count(place => place.layer == 0) == 3
}

test "a quarter turn brings the right face round to the left" (turns: i16) {
  expect face_toward(:left, Int(turns) + 1) == face_toward(:right, turns)
  expect face_toward(:left, Int(turns) + 2) != face_toward(:left, turns)
}

// The model turns the pile until this face is its south one, and gives a center's (across,
// forward).
fn center_from(face: Face, place: Place, width: Int) -> (Int, Int) {
  var row = place.row, column = place.column
  for _ in 0..Int(face) { (row, column) = (column, width - 1 - place.layer - row) }
  (2 * column + place.layer, 2 * row + place.layer)
}

fn shows_in_model(pile: Pile, face: Face, place: Place) -> Bool {
  (across, forward) = center_from(face, place, pile.width)
  var is_first_in_row = true, is_overshadowed = false
  for other, _ in pile.fruit {
    (other_across, other_forward) = center_from(face, other, pile.width)
    if other_forward <= forward or (other_across - across).abs() >= 2 { continue }
    if other.layer == place.layer { is_first_in_row = false }
    if other.layer > place.layer { is_overshadowed = true }
  }

  is_first_in_row or not is_overshadowed
}

test "a pile that's riddled with holes and slides shows what the model does" {
  var pile = copy full_stock([5], _ => 1000).piles[0], rng = random.new(each(0..8))
  while rng.choice(pile.fruit.keys()) is some(hole) {
    _ = pile.pull(hole)
    if rng.chance(0.15) { _ = pile.release(hole) }
    for face in Face.all {
      expect places(5).filter(place => is_in_view(pile, face, place))
        == places(5).filter(place => shows_in_model(pile, face, place))
    }
  }
}
