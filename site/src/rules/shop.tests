import ./fruit { spotted }
import ./helpers { at, full_stock, quiet_shop, rob }
import ./tally { Tally, takings, tally }

// Unlike a real opening, this has no shopper on their way, so each display's interest starts at 0.
pub fn without_head_start(take plan: Plan, take stock: Stock, take rng: Rng) -> Shop {
  expect stock.is_at_rest()
  displays = List.filled(stock.piles.size, Display {})
  Shop { plan, stock, displays, rng }
}

fn run(edit shop: Shop, ticks: Int) -> List<Event> {
  var events = List<Event>()
  for _ in 0..ticks { events.append(shop.advance()) }
  events
}

test "Monday opens with two layers stacked, and two crates" {
  expect tally(Shop(:monday, 1).stock.oranges) == Tally { stacked: 25 + 16, crated: 24 }
}

test "crates come on time, and the oldest fruit goes when a fourth won't fit" {
  var shop = Shop(:monday, 1)
  _ = run(edit shop, 219)
  expect shop.stock.count(:crated) == 24 and shop.ticks_until_crate() == 1
  expect run(edit shop, 1).any(event => event is :delivery(0))
  expect run(edit shop, 440).any(event => event is :delivery(12))
  expect shop.stock.count(:crated) == 36 and shop.stock.first(:crated) == 41 + 24
  expect shop.ticks_until_crate() is none
}

test "the taller a pile is, the sooner a shopper comes" {
  waits = [1, 3, 5].map(height => {
    var shop = Shop {
      ..Shop(:tuesday, 1),
      stock: full_stock([height], _ => 2000),
      displays: [Display {}],
    }

    while shop.visits.is_empty() { _ = shop.advance() }
    shop.tick
  })

  expect waits == [800, 134, 54]
}

test "the avalanche that's kept is the first of the largest" {
  seed = each(1..=30)
  var shop = Shop { ..Shop(:monday, seed), stock: full_stock([5], _ => 2000) }
  var all = List<Avalanche>()
  for event in run(edit shop, 800) {
    if event is :collapse(avalanche) { all.push(avalanche) }
  }

  largest = all.map(avalanche => avalanche.fallen.size).max()
  expect all.size >= 2
  expect shop.best_avalanche?.tick == all.first_where(one => one.fallen.size == largest)?.tick
  expect all.sum(avalanche => avalanche.fallen.size) == shop.stock.count(:discarded(:fell))
}

test "soon after the bell the shop is empty, and nobody is left holding fruit" {
  day = each(Day.all)
  var shop = Shop(day, 3)
  expect run(edit shop, shop.closing_tick()).count(event => event is :closing_bell) == 1
  expect not run(edit shop, 50).any(event => event is :theft)
  expect shop.is_over() and tally(shop.stock.oranges).held == 0
  expect shop.stock.piles.all(pile => pile.braces.is_empty())
}

test "each shopper who's driven away by mold is counted" {
  var shop = Shop { ..Shop(:monday, 1), stock: full_stock([5], _ => 0) }
  disgusted = run(edit shop, 300).count(event => event is :disgust(_))
  expect disgusted >= 5 and shop.put_off == disgusted and shop.stock.count(:sold(:shopper)) == 0
}

test "spotted fruit puts no shopper off, and sells as tired" {
  var shop = quiet_shop(full_stock([4], _ => spotted))
  shop.admit(:commuter, 0, :left, 0)
  while not shop.visits.is_empty() { _ = shop.advance() }
  expect shop.put_off == 0 and shop.stock.count(:sold(:shopper)) == 1
  expect takings(shop.stock.oranges) == 25
}

test "as the day goes on, fruit ages, and mold spreads from the heart of a pile" {
  stock = full_stock([5], spot => if spot == at(1, 1, 1) { 0 } else { 2000 })
  var shop = Shop { ..Shop(:monday, 1), stock }
  shop.plan.reluctance = 1_000_000
  _ = run(edit shop, 700)
  expect shop.stock.oranges[..55].map(orange => orange.freshness).max() == 1300
  expect shop.stock.oranges.count(orange => orange.is_moldy()) > 1
}

// Three full pyramids, with prime fruit at just these spots.
fn market(prime: [Spot]) -> Shop {
  quiet_shop(full_stock([4, 4, 4], spot => if prime.has(spot) { 2000 } else { 900 }))
}

// The spot that's second along the bottom of the face which looks left after this many turns.
fn facing_left(turns: Int, display: Size) -> Spot {
  (row, column) = [(3, 1), (1, 3), (0, 1), (1, 0)][turns]
  at(0, row, column, display: display)
}

test "a shopper chooses from the face that their own display shows them, as does the replay" {
  (display, turns) = (each(0..3), each(0..4))
  var shop = market(List.filled_by(4, face => facing_left(face, display)))
  for _ in 0..turns { shop.turn(display, :left) }
  shop.turn((display + 1) % 3, :right)
  rob(edit shop, facing_left(turns, display))
  _ = run(edit shop, Shopper.regular.grip)

  best = shop.best_avalanche else panic("nothing fell")
  expect best.quarter_turns == turns and best.culprit.spot(best.pick) == facing_left(turns, display)
  expect best.teetering.fruit.size == 29 and best.standing == shop.stock.piles[display]
  expect shop.stock.piles.map(pile => pile.fruit.size).sorted() == [24, 30, 30]
}

test "fingers stop their own display from turning, and no other" {
  (robbed, turned) = (each(0..3), each(0..3))
  var shop = market([facing_left(0, robbed)])
  rob(edit shop, facing_left(0, robbed))
  if turned == robbed {
    expect shop.turn(turned, :left) fails Refusal.hand_in_pile
  } else {
    shop.turn(turned, :left)
  }

  expect shop.displays.map(display => display.quarter_turns)
    == List.filled_by(3, display => Int(display == turned and turned != robbed))
}

test "the displays share three wedges" {
  var shop = market([])
  for display in 0..3 { expect shop.act(at(0, 3, 0, display: display)) == :wedge }
  for display in 0..3 {
    expect shop.act(at(0, 3, 1, display: display)) fails Refusal.no_wedges
  }

  expect shop.act(at(0, 3, 0, display: 2)) == :unwedge
  expect shop.act(at(0, 3, 1, display: 1)) == :wedge
}

test "a turn brings the back of just that display within reach" {
  (turned, tried) = (each(0..3), each(0..3))
  var shop = market([])
  for _ in 0..2 { shop.turn(turned, :left) }
  back = at(0, 0, 1, display: tried)
  expect shop.can_reach(back) == (tried == turned)
  if tried == turned {
    expect shop.act(back) == :wedge
  } else {
    expect shop.act(back) fails Refusal.out_of_reach
  }
}

test "each display draws its own shoppers, by its own height" {
  var shop = without_head_start(Day.tuesday.plan(), full_stock([1, 5, 3], _ => 2000), random.new(1))
  var first_visit = Map<Size, Int>()
  while first_visit.size < 3 {
    _ = shop.advance()
    for visit in shop.visits { _ = first_visit.get_or_insert(visit.display, shop.tick) }
  }

  expect [0, 1, 2].map(display => first_visit[display]) == [800, 54, 134]
}

test "a busy shop has a shopper on each side of each display, and no more" {
  var shop = market([])
  shop.plan.reluctance = 1
  _ = run(edit shop, 5)
  expect shop.visits.size == 6
  expect Set.of(shop.visits.map(visit => (visit.display, visit.side))).size == 6
}

test "six shoppers who pull at once each take their own orange" (seed: u8) {
  var shop = market([])
  for display in 0..3 {
    for side in Side.all {
      shop.admit(:commuter, display, side, u16(seed) + u16(display))
    }
  }

  events = run(edit shop, 90)
  expect shop.visits.is_empty() and events.count(event => event is :sale(_, _)) == 6
  expect shop.stock.count(:sold(:shopper)) == 6 and tally(shop.stock.oranges).held == 0
  expect shop.stock.piles.all(pile => pile.braces.is_empty() and pile.fruit.size <= 28)
}

test "mold turns away the shoppers of its own display only" {
  (moldy, visited) = (each(0..2), each(0..2))
  var shop =
    quiet_shop(full_stock([4, 4], spot => if spot == facing_left(0, moldy) { 0 } else { 900 }))
  shop.admit(:regular, visited, :left, 0)
  _ = run(edit shop, 9)
  expect shop.put_off == Int(moldy == visited)
}

// In how many of 400 shops a moldy corner has infected a neighbor after five seconds.
fn outbreaks_on(day: Day) -> Size {
  stock = full_stock([2], spot => if spot == at(0, 0, 0) { 0 } else { 2000 })
  var outbreaks = 0
  for seed in 0..400 {
    var shop = without_head_start(day.plan(), stock, random.new(seed))
    _ = run(edit shop, 50)
    if shop.stock.oranges.count(orange => orange.freshness < 1950) > 1 { outbreaks += 1 }
  }

  outbreaks
}

// At one chance in 200 a tick, 89 are to be expected, and at twice that, 158.
test "mold spreads twice as fast on Thursday as on any other day" {
  day = each(Day.all)
  outbreaks = outbreaks_on(day)
  expect if day == :thursday { 138 <= outbreaks <= 178 } else { 69 <= outbreaks <= 109 }
}

test "a shopper whose hand is in at the bell still pays, and nobody else comes in" {
  var shop = market([facing_left(0, 1)])
  shop.plan.seconds = 3
  rob(edit shop, facing_left(0, 1))
  _ = run(edit shop, 30 - shop.tick - 1)
  shop.plan.reluctance = 1
  _ = run(edit shop, 1)
  expect not shop.is_open() and not shop.is_over() and shop.visits.size == 1

  // The theft was at tick 27. Then come 24 ticks of gripping, 6 of bagging, 1 of looking up and 9
  // of leaving.
  _ = run(edit shop, 36)
  expect not shop.is_over()
    and shop.stock.count(:sold(:shopper)) == 1
    and shop.best_avalanche?.tick == 51
  _ = run(edit shop, 1)
  expect shop.is_over()
}
