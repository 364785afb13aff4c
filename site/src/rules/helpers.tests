import ./fruit { Freshness }
import ./place { Place, Width, places }
import ./stock { Spot, Stock }

pub fn at(layer: Int, row: Int, column: Int, display: Size = 0) -> Spot {
  Spot { display, place: Place { layer, row, column } }
}

// Full pyramids, whose fruit is as fresh as `freshness` says.
pub fn full_stock(widths: [Width], freshness: fn(Spot) -> Freshness) -> Stock {
  var stock = Stock(widths)
  for display, width in widths {
    for place in places(width) {
      spot = Spot { display, place }
      id = stock.deliver(freshness(spot))
      stock.stack(id, spot)
    }
  }

  stock
}
