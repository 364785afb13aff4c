// Where the oranges come from: yesterday's leftovers, and today's crates.
import random { Rng }
import ./days { Plan }
import ./fruit { Freshness }
import ./place { Place, Width, places }
import ./stock { Spot, Stock }

pub const crate_size = 12

// There's room behind the counter for three crates.
pub const crate_room = 3 * crate_size

// The shop opens with the top three layers of each display still to be built.
pub fn opening_stock(plan: Plan, edit rng: Rng) -> Stock {
  claim result.is_untouched()
  claim every orange in result.oranges { orange.whereabouts is not :sold(_) }

  var stock = Stock(plan.widths)
  for display, width in plan.widths {
    invariant every later in display..stock.piles.size { stock.piles[later].fruit.is_empty() }

    leftovers = places(width).filter(place => place.layer < max(width - 3, 2))
    oldest = rng.sample(leftovers.filter(place => is_inside(place, width)), plan.old_oranges)
    freshness: List<Freshness> = leftovers.map(place => if oldest.has(place) {
      rng.between(250, 350)
    } else {
      rng.between(1050, 1700)
    })

    fill_display(edit stock, display, freshness)
  }

  // It takes about a crate to finish a display, and there should be one more for plugging holes.
  for _ in 0..min(plan.widths.size + 1, 3) { _ = deliver_crate(edit stock, edit rng) }
  stock
}

// Fills a bare display from the table up, with one new orange for each freshness.
pub fn fill_display(edit stock: Stock, display: Size, freshness: [Freshness]) {
  proved require display < stock.piles.size and stock.piles[display].fruit.is_empty()
  claim if (old stock).is_untouched() { stock.is_untouched() }
  claim stock.piles.size == old stock.piles.size
  claim every other, pile in old stock.piles {
    other == display or identical(stock.piles[other], pile)
  }

  order = places(stock.piles[display].width)
  for index in 0..freshness.size {
    invariant index <= order.size
    invariant every place: Place {
      stock.piles[display].fruit.has(place) == order[..index].has(place)
    }

    id = stock.deliver(freshness[index])
    stock.stack(id, Spot { display, place: order[index] })
  }
}

// Whether a place is under the surface of a full pyramid.
fn is_inside(place: Place, width: Width) -> Bool {
  last = width - place.layer - 1
  0 < place.row < last and 0 < place.column < last
}

// Returns how many of the oldest crated oranges had to be thrown out to make room.
pub fn deliver_crate(edit stock: Stock, edit rng: Rng) -> Int {
  // Twelve come, three crates' worth are kept, and only what doesn't fit is thrown out.
  claim stock.oranges.size == old stock.oranges.size + 12
  claim stock.count(:crated) == min(old stock.count(:crated) + 12, 36)
  claim result == old stock.count(:crated) + 12 - stock.count(:crated)
  claim identical(stock.piles, old stock.piles)
  claim every id, orange in stock.oranges {
    if id < old stock.oranges.size and (old stock).oranges[id].whereabouts != :crated {
      orange == (old stock).oranges[id]
    } else {
      orange.whereabouts is :crated | :discarded(:no_room)
    }
  }

  for delivered in 0..crate_size {
    invariant stock.count(:crated) == old stock.count(:crated) + delivered

    _ = stock.deliver(rng.between(1100, 1900))
  }

  excess = max(0, stock.count(:crated) - crate_room)
  for thrown_out in 0..excess {
    invariant stock.count(:crated) == old stock.count(:crated) + crate_size - thrown_out

    oldest = stock.first(:crated) else panic("the crates are both too full and empty")
    stock.discard(oldest, :no_room)
  }

  excess
}
