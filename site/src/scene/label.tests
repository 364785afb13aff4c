const picture = Point { x: 300.0, y: 400.0 }
const size = Point { x: 100.0, y: 24.0 }

// Where the label goes for an aim here, with plates at these heights down the picture's middle.
fn placed(x: F64, y: F64, heights: [F64]) -> (F64, F64) {
  plates = heights.map(down => Area {
    center: Point { x: 150.0, y: down },
    size: Point { x: 110.0, y: 28.0 },
  })

  center = place_label(Point { x, y }, 10.0, size, picture, plates)
  (center.x, center.y)
}

test "a label goes above the aim, or else below it, or else against the nearest plate" {
  expect placed(150.0, 200.0, [100.0, 300.0]) == (150.0, 175.0)
  expect placed(150.0, 200.0, [170.0, 300.0]) == (150.0, 225.0)
  expect placed(150.0, 200.0, [165.0, 240.0]) == (150.0, 193.0)
}

test "a label slides in from the edges, and still keeps clear of a plate" {
  expect placed(10.0, 20.0, []) == (52.0, 14.0) and placed(290.0, 200.0, []) == (248.0, 175.0)
  expect placed(10.0, 200.0, [170.0]) == (52.0, 225.0)
}

type Coordinate = Int where 0 <= it <= 400
type Plates = List<Coordinate> where it.size <= 3

test "wherever the aim and the plates are, the label is whole" (
  across: Coordinate,
  down: Coordinate,
  plates: Plates,
) {
  (x, y) = placed(F64(across), F64(down), plates.map(height => F64(height)))
  expect 50.0 <= x <= 250.0 and 12.0 <= y <= 388.0

  // A label this wide can't pass beside a plate.
  expect plates.all(height => (y - F64(height)).abs() >= 12.0 + 14.0)
}
