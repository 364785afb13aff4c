import ./helpers { at, full_stock }

fn gaze(face: Face, whim: u16 = 0, eye_level: Int = 6) -> Gaze {
  Gaze { display: 0, face, eye_level, whim }
}

test "a shopper takes the one prime orange, but only from a face that shows it" (whim: u16) {
  stock = full_stock([5], spot => if spot == at(2, 0, 1) { 2000 } else { 800 })
  expect gaze(:north, whim: whim).choose(stock) == at(2, 0, 1).place
  for face in [Face.south, :east, :west] {
    expect gaze(face, whim: whim).choose(stock) != at(2, 0, 1).place
  }
}

test "a prime orange on top loses to a tired one underneath" (face: Face, whim: u16) {
  stock = full_stock([2], spot => if spot.place.layer == 1 { 2000 } else { 100 })
  expect gaze(face, whim: whim).choose(stock)?.layer == 0
}

test "a child sees only the bottom layer, and so misses both the best and the worst" {
  stock = full_stock([4], spot => [800, 2000, 0, 800][spot.place.layer])
  expect gaze(:east).choose(stock)?.layer == 1 and gaze(:east).sees_mold(stock)
  expect gaze(:east, eye_level: 1).choose(stock)?.layer == 0
  expect not gaze(:east, eye_level: 1).sees_mold(stock)
}

test "mold in the heart of a pile is seen from no face" (face: Face) {
  expect not gaze(face)
    .sees_mold(full_stock([5], spot => if spot == at(1, 1, 2) { 0 } else { 800 }))
}

test "there's nothing to choose on a bare display, or on one that's all mold" {
  expect gaze(:south).choose(Stock([3])) is none
  expect gaze(:south).choose(full_stock([3], _ => 0)) is none
}

test "among equals, shoppers differ, and most go for the bottom layer" {
  stock = full_stock([5], _ => 800)
  chosen = List.filled_by(100, whim => gaze(:south, whim: u16(whim)).choose(stock))
  expect Set.of(chosen).size >= 6
  expect chosen.count(place => place?.layer == 0) > 60
}
