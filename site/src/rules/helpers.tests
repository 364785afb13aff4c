import json { Json }
import random { Rng }
import ./days { Day, Plan }
import ./fruit { Freshness }
import ./grocer { is_walled_in, move_at }
import ./morning { Morning }
import ./pile { Brace, SavedPile }
import ./place { Place, Width, places }
import ./shop { Event, Request, Shop, without_head_start }
import ./stock { Orange, Spot, Stock }
import ./tally { census }
import ./week { Week }

pub fn at(layer: Int, row: Int, column: Int, display: Size = 0) -> Spot {
  Spot { display, place: Place { layer, row, column } }
}

// Full pyramids, whose fruit is as fresh as `freshness` says.
pub fn full_stock(widths: [Width], freshness: fn(Spot) -> Freshness) -> Stock {
  var stock = Stock(widths)
  for display, width in widths {
    for place in places(width) {
      spot = Spot { display, place }
      id = stock.deliver(freshness(spot))
      stock.stack(id, spot)
    }
  }

  stock
}

// The lowest layers of one pyramid, and a crate of good fruit to build on with.
pub fn low_stock(width: Width, layers: Int, freshness: fn(Spot) -> Freshness) -> Stock {
  var stock = Stock([width])
  for place in places(width).filter(place => place.layer < layers) {
    spot = Spot { display: 0, place }
    id = stock.deliver(freshness(spot))
    stock.stack(id, spot)
  }

  for _ in 0..12 { _ = stock.deliver(900) }
  stock
}

// One pile that's built at random to any height, with up to three wedged holes, and a crate.
pub fn ragged_stock(seed: Int) -> Stock {
  var rng = random.new(seed)
  width: Width = 4 + seed.floor_mod(3)
  var stock = Stock([width])
  for _ in 0..rng.between(width * width, places(width).size) {
    // Of two hollows it takes the higher, so that some parts run ahead of the rest.
    choices = rng.sample(stock.piles[0].hollows(), 2)
    place = choices.max_by(place => place.layer) else panic("the pile is full")
    id = stock.deliver(900)
    stock.stack(id, Spot { display: 0, place })
  }

  for place in rng.sample(stock.piles[0].fruit.keys(), rng.below(4)) {
    spot = Spot { display: 0, place }
    stock.wedge(spot)
    id = stock.pull(spot, :grocer)
    stock.discard(id, :moldy)
  }

  for _ in 0..12 { _ = stock.deliver(900) }
  stock
}

// Whether a spot is in reach now, or comes into reach as its display is turned.
pub fn comes_in_reach(take shop: Shop, spot: Spot) -> Bool {
  var turned = shop
  for _ in 0..4 {
    if turned.can_reach(spot) { return true }
    turned.turn(spot.display, :left)
  }

  false
}

// A Monday with this stock, on which the only shoppers are those that the test admits.
pub fn quiet_shop(stock: Stock) -> Shop {
  widths = stock.piles.map(pile => pile.width)
  without_head_start(
    Plan { ..Day.monday.plan(), widths, reluctance: 1_000_000 },
    stock,
    random.new(1),
  )
}

// The one prime orange of `shop_with`, which is second along the bottom of the left face.
pub fn prime_spot(width: Width) -> Spot { at(0, width - 1, 1) }

// A quiet shop with one full pyramid, mold at these spots, and this many oranges in the crates.
pub fn shop_with(width: Width, moldy: List<Spot> = [], crated: Int = 1) -> Shop {
  prime = prime_spot(width)
  var stock = full_stock([width], spot => if moldy.has(spot) {
    0
  } else if spot == prime {
    2000
  } else {
    900
  })

  for _ in 0..crated { _ = stock.deliver(1500) }
  quiet_shop(stock)
}

// Brings a regular to the left of a display, whose hand has to end up over this spot.
pub fn hover_over(edit shop: Shop, spot: Spot) {
  shop.admit(:regular, spot.display, :left, 0)
  while shop.visits.last()?.stage == some(:arriving) { _ = shop.advance() }
  expect shop.visits.any(visit => visit.stage is :hovering(pick) and visit.spot(pick) == spot)
}

// Runs until the orange has just been pulled from this spot.
pub fn await_theft(edit shop: Shop, spot: Spot) {
  while shop.stock.id_at(spot) is not none and shop.is_open() { _ = shop.advance() }
  expect shop.visits.any(visit => visit.stage is :gripping(pick) and visit.spot(pick) == spot)
}

pub fn rob(edit shop: Shop, spot: Spot) {
  hover_over(edit shop, spot)
  await_theft(edit shop, spot)
}

// Opens the shop, and touches nothing until the evening.
pub fn idle(edit week: Week) -> List<Event> {
  var events = List<Event>()
  week.open()
  while week.hour == :trading { events.append(week.advance()) }
  events
}

pub fn next_day(week: Week) -> Week { Week(week.tomorrow() else panic("the week is over")) }

// What a sensible player would see to, most pressing first, whether or not it's in reach.
fn chores(shop: Shop) -> List<Spot> {
  var ranked = List<(Int, Spot)>()
  for display, pile in shop.stock.piles {
    for place, id in pile.fruit {
      if shop.stock.oranges[id].is_spoiled() { ranked.push((1, Spot { display, place })) }
    }

    for place in pile.hollows() {
      rank = match pile.braces.get(place) {
        some(:fingers) => 0
        some(:wedge) => 2
        none if shop.stock.count(:crated) > 2 => 3 + place.layer
        none => continue
      }

      ranked.push((rank, Spot { display, place }))
    }
  }

  ranked.sorted_by(((rank, _)) => rank).map(((_, spot)) => spot)
}

fn is_round_the_back(shop: Shop, spot: Spot) -> Bool {
  not shop.can_reach(spot) and not is_walled_in(shop.stock.piles[spot.display], spot.place)
}

// What the simple player asks for next: the most pressing chore that can be done, or else a turn
// toward one that's round the back.
pub fn next_request(shop: Shop, edit rng: Rng) -> Request? {
  spots = chores(shop)
  for spot in spots {
    if not shop.can_reach(spot) { continue }
    _ = move_at(shop.stock, spot) catch _ { continue }
    return :act(spot)
  }

  hidden = try rng.choice(spots.filter(spot => is_round_the_back(shop, spot)))
  :turn(hidden.display, :left)
}

// This is false if there's nothing to do, or the turn is refused.
fn tend(edit week: Week, edit rng: Rng) -> Bool {
  request = next_request(week.shop, edit rng) else return false
  _ = week.grant(request) catch _ { return false }
  true
}

fn set_up(edit week: Week, clears: Bool, edit rng: Rng) {
  if week.day() is :tuesday | :wednesday { week.add_display() }
  for display, pile in copy week.shop.stock.piles {
    fruit = census(week.shop.stock.oranges, display)
    if clears and 4 * (fruit.tired + fruit.spoiled) > pile.fruit.size { week.clear(display) }
  }

  // A chore that's refused would have them turning a display for ever.
  for _ in 0..400 {
    if week.shop.stock.count(:crated) <= 2 {
      week.buy_crate() catch _ { break }
    }

    if not tend(edit week, edit rng) { break }
  }
}

// A simple player's day, with a move every 0.7 seconds. Returns all that happened.
pub fn keep_shop(edit week: Week, clears: Bool = true) -> List<Event> {
  var rng = random.new(Int(week.day())), events = List<Event>()
  set_up(edit week, clears, edit rng)
  week.open()
  while week.hour == :trading {
    if week.takes_deliveries != (week.shop.stock.count(:crated) <= 12) { week.toggle_deliveries() }
    if week.shop.tick % 7 == 6 { _ = tend(edit week, edit rng) }
    events.append(week.advance())
  }

  events
}

// A day's morning, after the simple player has kept the shop on the days before it.
pub fn morning_of(day: Day, seed: Int = 1) -> Morning {
  var week = Week(Morning.first(seed))
  while week.day() != day {
    _ = keep_shop(edit week)
    week = next_day(week)
  }

  week.dawn
}

pub type Damage = nothing | cut_short | no_support | two_places | four_wedges | wrong_till

data UncheckedStock is Json { oranges: List<Orange>, piles: List<SavedPile> }

// The text of a save from Tuesday morning, with one thing wrong.
pub fn damaged(damage: Damage) -> Text {
  var morning = morning_of(:tuesday)
  if damage == :wrong_till { morning.till += 1 }

  (corner, top) = (at(0, 0, 0), at(4, 0, 0))
  SavedPile { width, fruit, braces } = morning.stock.piles[0].stand_in()
  var pile = SavedPile { width, fruit, braces }, oranges = copy morning.stock.oranges
  expect pile.fruit.has(at(1, 0, 0).place)
  match damage {
    :no_support => {
      id = pile.fruit.swap_remove(corner.place) else panic("the corner is empty")
      oranges[id].whereabouts = :held(:grocer)
    }
    :two_places => pile.fruit[top.place] = pile.fruit[corner.place]
    :four_wedges =>
      pile.braces = Map.of([0, 1, 2, 3], column => (at(0, 0, column).place, Brace.wedge))
    else => {}
  }

  text = json.encode(morning)
  if damage == :cut_short { return text[..text.size / 2] }
  saved = json.parse(text)
  text.replace(saved.at("stock").json(), json.encode(UncheckedStock { oranges, piles: [pile] }))
}
