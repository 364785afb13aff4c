import ./helpers { at, full_stock }
import ./place { places }

fn seen(pile: Pile, face: Face) -> List<Place> {
  pile.fruit.keys().filter(place => is_in_view(pile, face, place))
}

test "each face of a full pyramid shows its own triangle, and nothing else" {
  pile = full_stock([5], _ => 1000).piles[0]
  expect seen(pile, :north) == places(5).filter(place => place.row == 0)
  expect seen(pile, :west) == places(5).filter(place => place.column == 0)
  expect seen(pile, :south) == places(5).filter(place => place.row + place.layer == 4)
  expect seen(pile, :east) == places(5).filter(place => place.column + place.layer == 4)
}

test "a hole shows the orange behind it, and no further" {
  var stock = full_stock([5], _ => 1000)
  expect not is_in_view(stock.piles[0], :north, at(0, 1, 2).place)
  _ = stock.pull(at(0, 0, 2), :shopper)
  expect is_in_view(stock.piles[0], :north, at(0, 1, 2).place)
  expect not is_in_view(stock.piles[0], :north, at(0, 2, 2).place)
  expect not is_in_view(stock.piles[0], :west, at(0, 1, 2).place)
}

test "all of a flat top can be seen" {
  var stock = full_stock([3], _ => 1000)
  _ = stock.pull(at(2, 0, 0), :grocer)
  expect seen(stock.piles[0], :south).count(place => place.layer == 1) == 4
  expect seen(stock.piles[0], :south).count(place => place.layer == 0) == 3
}

test "a quarter turn brings the right face round to the left" (turns: i16) {
  expect face_toward(:left, Int(turns) + 1) == face_toward(:right, turns)
  expect face_toward(:left, Int(turns) + 2) != face_toward(:left, turns)
}
