import ./helpers { at, full_stock }
import ./tally { Tally, tally }

fn run(edit shop: Shop, ticks: Int) -> List<Event> {
  var events = List<Event>()
  for _ in 0..ticks { events.append(shop.advance()) }
  events
}

test "Monday opens with two layers stacked, and two crates" {
  expect tally(Shop(:monday, 1).stock.oranges) == Tally { stacked: 25 + 16, crated: 24 }
}

test "crates come on time, and the oldest fruit goes when a fourth won't fit" {
  var shop = Shop(:monday, 1)
  _ = run(edit shop, 219)
  expect shop.stock.count(:crated) == 24 and shop.ticks_until_crate() == 1
  expect run(edit shop, 1).any(event => event is :delivery(0))
  expect run(edit shop, 440).any(event => event is :delivery(12))
  expect shop.stock.count(:crated) == 36 and shop.stock.first(:crated) == 41 + 24
  expect shop.ticks_until_crate() is none
}

test "the taller a pile is, the sooner a shopper comes" {
  waits = [1, 3, 5].map(height => {
    var shop = Shop {
      ..Shop(:tuesday, 1),
      stock: full_stock([height], _ => 2000),
      displays: [Display {}],
    }

    while shop.visits.is_empty() { _ = shop.advance() }
    shop.tick
  })

  expect waits == [800, 134, 54]
}

test "the avalanche that's kept is the first of the largest" {
  seed = each(1..=30)
  var shop = Shop { ..Shop(:monday, seed), stock: full_stock([5], _ => 2000) }
  var all = List<Avalanche>()
  for event in run(edit shop, 800) {
    if event is :collapse(avalanche) { all.push(avalanche) }
  }

  largest = all.map(avalanche => avalanche.fallen.size).max()
  expect all.size >= 2
  expect shop.best_avalanche?.tick == all.first_where(one => one.fallen.size == largest)?.tick
  expect all.sum(avalanche => avalanche.fallen.size) == shop.stock.count(:discarded(:fell))
}

test "soon after the bell the shop is empty, and nobody is left holding fruit" {
  day = each(Day.all)
  var shop = Shop(day, 3)
  expect run(edit shop, shop.closing_tick()).count(event => event is :closing_bell) == 1
  expect not run(edit shop, 50).any(event => event is :theft)
  expect shop.is_over() and tally(shop.stock.oranges).held == 0
  expect shop.stock.piles.all(pile => pile.braces.is_empty())
}

test "each shopper who's driven away by mold is counted" {
  var shop = Shop { ..Shop(:monday, 1), stock: full_stock([5], _ => 0) }
  disgusted = run(edit shop, 300).count(event => event is :disgust(_))
  expect disgusted >= 5 and shop.put_off == disgusted and shop.stock.count(:sold) == 0
}

test "as the day goes on, fruit ages, and mold spreads from the heart of a pile" {
  stock = full_stock([5], spot => if spot == at(1, 1, 1) { 0 } else { 2000 })
  var shop = Shop { ..Shop(:monday, 1), stock }
  shop.plan.reluctance = 1_000_000
  _ = run(edit shop, 700)
  expect shop.stock.oranges[..55].map(orange => orange.freshness).max() == 1300
  expect shop.stock.oranges.count(orange => orange.is_moldy()) > 1
}
