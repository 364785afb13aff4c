// Where the oranges come from: yesterday's leftovers, and today's crates.
import random { Rng }
import ./days { Plan }
import ./place { Place, Width, places }
import ./stock { Spot, Stock }

pub const crate_size = 12

// There's room behind the counter for three crates.
pub const crate_room = 3 * crate_size

// The shop opens with the top three layers of each display still to be built.
pub fn opening_stock(plan: Plan, edit rng: Rng) -> Stock {
  claim result.is_untouched()

  var stock = Stock(plan.widths)
  for display, width in plan.widths {
    invariant stock.is_untouched()

    leftovers = places(width).filter(place => place.layer < max(width - 3, 2))
    oldest = rng.sample(leftovers.filter(place => is_inside(place, width)), plan.old_oranges)
    for place in leftovers {
      invariant stock.is_untouched()

      freshness = if oldest.has(place) { rng.between(250, 350) } else { rng.between(1050, 1700) }
      id = stock.deliver(freshness)
      stock.stack(id, Spot { display, place })
    }
  }

  // It takes about a crate to finish a display, and there should be one more for plugging holes.
  for _ in 0..min(plan.widths.size + 1, 3) { _ = deliver_crate(edit stock, edit rng) }
  stock
}

// Whether a place is under the surface of a full pyramid.
fn is_inside(place: Place, width: Width) -> Bool {
  last = width - place.layer - 1
  0 < place.row < last and 0 < place.column < last
}

// Returns how many of the oldest crated oranges had to be thrown out to make room.
pub fn deliver_crate(edit stock: Stock, edit rng: Rng) -> Int {
  claim identical(stock.piles, old stock.piles)
  claim every id, orange in stock.oranges {
    if id < old stock.oranges.size and (old stock).oranges[id].whereabouts != :crated {
      orange == (old stock).oranges[id]
    } else {
      orange.whereabouts is :crated | :discarded(:no_room)
    }
  }

  for _ in 0..crate_size { _ = stock.deliver(rng.between(1100, 1900)) }

  excess = max(0, stock.count(:crated) - crate_room)
  for _ in 0..excess {
    oldest = stock.first(:crated) else panic("the crates are both too full and empty")
    stock.discard(oldest, :no_room)
  }

  excess
}
