import ./days { Day }
import ./helpers {
  at, comes_in_reach, full_stock, low_stock, prime_spot, quiet_shop, ragged_stock, rob, shop_with,
}
import ./place { places }
import ./shop { Shop }
import ./tally { tally }

const prime = prime_spot(4)

test "with empty crates, the top orange can be borrowed to plug a hole" {
  var shop = shop_with(4, crated: 0)
  rob(edit shop, at(0, 3, 1))
  expect shop.act(at(3, 0, 0)) == :lift
  expect shop.act(at(2, 1, 1)) fails Refusal.hands_full
  expect shop.act(at(0, 3, 1)) == :plug and shop.stock.id_at(at(0, 3, 1)) == 29
  expect shop.act(at(3, 0, 0)) fails Refusal.no_fruit
}

test "with no fruit at all, a hole is wedged" {
  var shop = shop_with(4, crated: 0)
  rob(edit shop, at(0, 3, 1))
  expect shop.turn(0, :left) fails Refusal.hand_in_pile
  expect shop.act(at(0, 3, 1)) == :wedge and shop.stock.wedges_left() == 2
  shop.turn(0, :left)
  expect shop.displays[0].quarter_turns == 1
}

test "there are three wedges, and one can be taken back" {
  var shop = shop_with(4, moldy: [at(1, 2, 0)], crated: 0)
  for column in 0..3 { expect shop.act(at(0, 3, column)) == :wedge }
  expect shop.act(at(0, 3, 3)) fails Refusal.no_wedges
  expect shop.act(at(1, 2, 0)) fails Refusal.no_wedges
  expect shop.act(at(0, 3, 0)) == :unwedge and shop.stock.wedges_left() == 1
}

test "mold is dug out from the outside in, and the holes are plugged from the inside out" {
  var shop = shop_with(4, moldy: [at(0, 3, 1), at(0, 2, 1)], crated: 2)
  expect shop.act(at(0, 2, 1)) fails Refusal.out_of_reach
  expect shop.act(at(0, 3, 1)) == :bin and shop.act(at(0, 2, 1)) == :bin
  expect shop.stock.wedges_left() == 1
  expect shop.act(at(0, 3, 1)) fails Refusal.walls_in
  expect shop.act(at(0, 2, 1)) == :plug and shop.act(at(0, 3, 1)) == :plug
  expect shop.stock.wedges_left() == 3 and shop.stock.piles[0].fruit.size == 30
  expect shop.stock.count(:discarded(:moldy)) == 2
}

test "the back of a display is out of reach until it's turned" {
  var shop = shop_with(4, moldy: [at(0, 0, 1)], crated: 0)
  expect shop.act(at(0, 0, 1)) fails Refusal.out_of_reach
  shop.turn(0, :right)
  expect shop.act(at(0, 0, 1)) fails Refusal.out_of_reach
  shop.turn(0, :right)
  expect shop.act(at(0, 0, 1)) == :bin
}

test "mold that a collapse has laid bare is in reach, and so is the hole that it leaves" {
  var shop = Shop(:tuesday, 0)
  for _ in 0..400 { _ = shop.advance() }
  mold = at(1, 1, 2)
  expect shop.stock.orange_at(mold)?.grade() == some(:moldy)
  expect shop.stock.piles[0].load_on(mold.place) == 3
  expect move_at(shop.stock, mold).label == "Bin it"
  expect shop.act(mold) == :bin and shop.act(mold) == :plug
}

test "fruit on the left and right corners puts nothing between them out of reach" {
  var shop = Shop(:monday, 1)
  expect shop.act(at(2, 2, 0)) == :stack and shop.act(at(2, 0, 2)) == :stack
  for spot in [at(1, 0, 0), at(1, 0, 1), at(1, 1, 0), at(1, 1, 1)] { expect shop.can_reach(spot) }
}

test "a full pyramid has just its two front faces in reach" {
  var shop = Shop(:monday, 1)
  for place in places(5).filter(place => place.layer >= 2) {
    expect shop.act(Spot { display: 0, place }) == :stack
  }

  expect places(5).count(place => shop.can_reach(Spot { display: 0, place })) == 25
  corner = at(0, 4, 4)
  expect shop.act(corner) == :wedge
  for _ in 0..2 { shop.turn(0, :left) }
  expect shop.act(corner) fails Refusal.out_of_reach
  expect shop.stock.wedges_left() == 2
  for _ in 0..2 { shop.turn(0, :left) }
  expect shop.act(corner) == :unwedge
}

test "a grocer who pokes at random never has a wedge too many, or an orange astray" {
  day = each(Day.all)
  var shop = Shop(day, each(1..=3))
  while not shop.is_over() {
    _ = shop.advance()
    display = shop.rng.below(shop.displays.size)
    place = shop.rng.choice(places(shop.plan.widths[display])) else panic("a display has no places")
    _ = shop.act(Spot { display, place }) catch _ { continue }
    if shop.rng.chance(0.1) {
      shop.turn(display, :left) catch _ { continue }
    }

    in_grocers_hand = shop.stock.count(:held(:grocer))
    carrying = shop.visits.count(visit => visit.stage is :gripping(_) | :bagging(_))
    expect 0 <= shop.stock.wedges_left() <= 3 and in_grocers_hand <= 1
    expect tally(shop.stock.oranges).held == carrying + in_grocers_hand
    expect tally(shop.stock.oranges).stacked == shop.stock.piles.sum(pile => pile.fruit.size)

    // Fingers never stay in a pile without the shopper that they belong to.
    fingers = shop.stock.piles.sum(pile => pile.braces.count((_, brace) => brace == :fingers))
    expect fingers <= shop.visits.count(visit => visit.stage is :gripping(_))
  }
}

test "an orange is binned from its first spot of mold, and no sooner" {
  for (freshness, move) in [(spotted, Move.bin), (spotted + 1, :wedge)] {
    var shop = quiet_shop(full_stock([4], _ => freshness))
    expect shop.act(prime) == move
  }
}

test "binning leaves a wedge under even one orange, and none under nothing" {
  var shop = shop_with(4, moldy: [at(2, 1, 0), at(3, 0, 0)], crated: 0)
  expect shop.act(at(2, 1, 0)) == :bin and shop.stock.piles[0].fruit.size == 29
  expect shop.stock.wedges_left() == 2
  expect shop.act(at(3, 0, 0)) == :bin and shop.stock.wedges_left() == 2
}

test "with no wedge to spare, mold can be binned if it's wedged already or holds up nothing" {
  var shop = quiet_shop(full_stock([4], _ => spotted + 1))
  for column in 0..3 { expect shop.act(at(0, 3, column)) == :wedge }
  _ = shop.advance()
  expect shop.act(at(0, 3, 3)) fails Refusal.no_wedges
  expect shop.act(at(0, 3, 0)) == :bin and shop.act(at(3, 0, 0)) == :bin
}

test "the orange in hand is stacked before any from the crates, and then the oldest of those" {
  var shop = shop_with(4, moldy: [at(1, 2, 0)], crated: 2)
  expect shop.act(at(1, 2, 0)) == :bin and shop.act(at(3, 0, 0)) == :lift
  expect shop.act(at(1, 2, 0)) == :plug and shop.stock.id_at(at(1, 2, 0)) == 29
  expect shop.act(at(3, 0, 0)) == :stack and shop.stock.id_at(at(3, 0, 0)) == 30
}

test "a hole that fingers are in can still be plugged after fruit is stacked in front of it" {
  hole = at(1, 1, 1)
  var shop = quiet_shop(low_stock(5, 2, spot => if spot == hole { 2000 } else { 900 }))
  expect shop.act(at(2, 0, 0)) == :stack and shop.act(at(2, 1, 2)) == :stack
  rob(edit shop, hole)
  expect shop.act(at(2, 2, 1)) == :stack
  expect shop.turn(0, :left) fails Refusal.hand_in_pile
  expect shop.act(hole) == :plug
}

test "stacking can't wall in a wedge, any more than plugging can" {
  var shop = quiet_shop(low_stock(5, 2, _ => 900))
  expect shop.act(at(2, 0, 0)) == :stack and shop.act(at(1, 1, 1)) == :wedge

  // These hide it from all four faces, but its middle still shows in the picture.
  expect shop.act(at(2, 1, 2)) == :stack and shop.act(at(2, 2, 1)) == :stack
  expect shop.can_reach(at(1, 1, 1))

  // After these, only one turn of the four shows it.
  expect shop.act(at(2, 1, 1)) == :stack and shop.act(at(2, 1, 0)) == :stack
  expect shop.act(at(2, 0, 1)) fails Refusal.walls_in
  while not shop.can_reach(at(1, 1, 1)) { shop.turn(0, :left) }
  expect shop.act(at(1, 1, 1)) == :unwedge and shop.act(at(2, 0, 1)) == :stack
}

test "a shopper's hole is plugged even if that walls in a wedge, which stays where it is" {
  behind = at(0, 2, 1)
  var shop = shop_with(4, moldy: [behind], crated: 2)
  rob(edit shop, prime)
  expect shop.act(behind) == :bin and shop.act(prime) == :plug
  for _ in 0..4 {
    shop.turn(0, :left)
    expect shop.act(behind) fails Refusal.out_of_reach
  }

  expect shop.stock.piles[0].braces.get(behind.place) == some(:wedge)
  expect shop.stock.wedges_left() == 2
}

fn shows_every_wedge(pile: Pile) -> Bool {
  pile.braces.all((place, _) => not is_walled_in(pile, place))
}

test "with no shoppers about, a move is refused for walling in a wedge just when it would" {
  var refusals = 0
  for seed in 0..30 {
    var shop = Shop(:tuesday, seed)
    for _ in 0..60 {
      place = shop.rng.choice(places(6).filter(place => place.layer is 2 | 3))
        else panic("the pile is too low")
      spot = Spot { display: 0, place }
      _ = shop.act(spot) catch refusal {
        if refusal == :walls_in {
          var forced = copy shop.stock.piles[0]
          if forced.is_hollow(place) { forced.stack(place, 0) }
          expect not shows_every_wedge(forced)
          refusals += 1
        }

        continue
      }

      expect shows_every_wedge(shop.stock.piles[0])
    }
  }

  expect refusals > 0
}

test "in any pile, stacking is refused just when no turn would then bring a wedge into reach" {
  var refusals = 0
  for seed in 0..60 {
    stock = ragged_stock(seed)
    for place in stock.piles[0].hollows() {
      spot = Spot { display: 0, place }
      var forced = copy stock
      id = forced.deliver(900)
      forced.stack(id, spot)
      loses_wedge = forced.piles[0].braces.any((wedged, _) => {
        wedge = Spot { display: 0, place: wedged }
        comes_in_reach(quiet_shop(stock), wedge) and not comes_in_reach(quiet_shop(forced), wedge)
      })

      if loses_wedge {
        expect move_at(stock, spot) fails Refusal.walls_in
        refusals += 1
      } else {
        expect move_at(stock, spot) is :stack | :plug
      }
    }
  }

  expect refusals > 0
}

test "an orange that's put back doesn't age, and is the next to be stacked" {
  var shop = Shop(:monday, 1)
  spot = at(1, 1, 1)
  (id, orange) = (shop.stock.id_at(spot), shop.stock.orange_at(spot))
  expect shop.act(spot) == :lift
  shop.put_back()
  expect shop.stock.count(:crated) == 25
  for _ in 0..100 { _ = shop.advance() }
  expect shop.act(spot) == :stack
  expect shop.stock.id_at(spot) == id and shop.stock.orange_at(spot) == orange
}

test "the crates take back a 36th orange, but not a 37th" {
  var shop = shop_with(4, crated: 35)
  expect shop.act(at(3, 0, 0)) == :lift
  shop.put_back()
  expect shop.put_back() fails Refusal.empty_hand
  expect shop.act(at(2, 1, 1)) == :lift
  expect shop.put_back() fails Refusal.crates_full
  expect shop.stock.count(:crated) == 36 and shop.stock.count(:held(:grocer)) == 1
}

test "a shopper's orange can't be put back, and their hole is plugged with one that has been" {
  var shop = shop_with(4, crated: 0)
  rob(edit shop, prime)
  expect shop.put_back() fails Refusal.empty_hand
  expect shop.act(at(3, 0, 0)) == :lift
  shop.put_back()
  expect shop.act(prime) == :plug and shop.stock.id_at(prime) == 29
}

test "an orange that's put back takes its old turn at being thrown out" {
  var shop = shop_with(4, crated: 24)
  expect shop.act(at(3, 0, 0)) == :lift
  shop.put_back()
  shop.take_crate()
  expect shop.stock.count(:crated) == 36 and shop.stock.first(:discarded(:no_room)) == 29
}

test "mold at the heart of a full pyramid can be dug out from the top" {
  heart = at(1, 1, 1)
  var shop = quiet_shop(full_stock([5], spot => if spot == heart { 0 } else { 900 }))
  expect not comes_in_reach(shop, heart)
  for place in places(5).filter(place => place.layer >= 2).reversed() {
    expect shop.act(Spot { display: 0, place }) == :lift
    shop.put_back()
  }

  expect shop.act(heart) == :bin and shop.stock.count(:crated) == 14
}
