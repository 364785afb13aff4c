// The places in a square pyramid, and how they rest on one another.

// The widest display has this many oranges along its edge.
pub const max_width = 6

pub type Width = Int where 1 <= it <= max_width
pub type Index = Int where 0 <= it < max_width

// Layer 0 lies on the table. Each layer sits in the hollows of the one below, and so it has one
// row and one column fewer.
pub data Place { layer: Index, row: Index, column: Index }
  where layer + row < max_width and layer + column < max_width

// Every place on a display of this width, from the table up.
pub fn places(width: Width) -> List<Place> {
  claim every place: Place { result.has(place) == place.fits(width) }
  claim is_in_building_order(result)

  var found = List<Place>()
  for layer in 0..width {
    for row in 0..width - layer {
      for column in 0..width - layer {
        invariant is_in_building_order(found) and is_listed_up_to(found, width, layer, row, column)

        found.push(Place { layer, row, column })
      }
    }
  }

  found
}

// No place comes twice, or before one of its supports.
pub spec fn is_in_building_order(order: [Place]) -> Bool {
  every index, place in order {
    not order[..index].has(place)
      and (place.layer == 0 or every below in place.supports() { order[..index].has(below) })
  }
}

spec fn is_listed_up_to(found: [Place], width: Width, layer: Int, row: Int, column: Int) -> Bool {
  every place: Place {
    is_earlier = place.layer < layer
      or (place.layer == layer
        and (place.row < row or (place.row == row and place.column < column)))
    found.has(place) == (place.fits(width) and is_earlier)
  }
}

pub fn Place.fits(self, width: Width) -> Bool { @layer + @row < width and @layer + @column < width }

// The four places that make the hollow which this one sits in.
pub fn Place.supports(self) -> [Place; 4] {
  require @layer > 0
  claim every other: Place {
    result.has(other) == (other.layer < @layer and @touches(other))
  }

  layer = @layer - 1
  [
    Place { layer, row: @row, column: @column },
    Place { layer, row: @row, column: @column + 1 },
    Place { layer, row: @row + 1, column: @column },
    Place { layer, row: @row + 1, column: @column + 1 },
  ]
}

// Whether a chain of supports leads down from this place to `lower`.
pub fn Place.rests_on(self, lower: Place) -> Bool {
  rise = @layer - lower.layer
  rise > 0 and @row <= lower.row <= @row + rise and @column <= lower.column <= @column + rise
}

// A place's center, in orange radii from the corner of the display.
pub fn Place.x(self) -> Int { 2 * @column + @layer }
pub fn Place.z(self) -> Int { 2 * @row + @layer }

pub fn Place.touches(self, other: Place) -> Bool {
  across = (@x() - other.x()).abs()
  along = (@z() - other.z()).abs()
  match (@layer - other.layer).abs() {
    0 => across + along == 2
    1 => across == 1 and along == 1
    else => false
  }
}

// Oranges touch just when their centers are two radii apart. Layers are the square root of 2 apart.
pub proof fn touching_is_by_distance(one: Place, other: Place) {
  spec up = one.layer - other.layer
  spec right = 2 * (one.column - other.column) + up
  spec back = 2 * (one.row - other.row) + up
  claim one.touches(other) == (right * right + back * back + 2 * up * up == 4)

  // Only small offsets can have squares that add up to 4.
  squares_grow(up)
  squares_grow(right)
  squares_grow(back)
}

proof fn squares_grow(n: Int) {
  claim if n.abs() <= 2 { n * n == [0, 1, 4][n.abs()] } else { n * n >= 9 }
}
