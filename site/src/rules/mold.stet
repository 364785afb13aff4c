// How mold creeps through a pile.
import random { Rng }
import ./stock { Spot, Stock, is_only_infected }

// The chance, in one tick of a mild day, that a moldy orange tries one of its neighbors.
const spore_chance = 0.005

pub fn spread_mold(edit stock: Stock, heat: u8, edit rng: Rng) {
  claim is_only_infected(old stock, stock)

  sources = stock.oranges.filter(orange => orange.is_moldy()).map(orange => orange.whereabouts)
  for source in sources {
    invariant is_only_infected(old stock, stock)

    :stacked(from) = source else continue
    if not rng.chance(spore_chance * F64(heat)) { continue }

    neighbors = stock.piles[from.display].fruit.keys().filter(place => place.touches(from.place))
    victim = Spot { ..from, place: rng.choice(neighbors) else continue }
    if stock.touches_mold(victim) { stock.infect(victim) }
  }
}

pub fn mold_on(stock: Stock, display: Size) -> Size {
  stock.piles[display].fruit.count((_, id) => stock.oranges[id].is_moldy())
}
