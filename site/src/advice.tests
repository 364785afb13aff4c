import ./rules/helpers {
  at, await_theft, comes_in_reach, full_stock, hover_over, low_stock, prime_spot, quiet_shop,
  ragged_stock, rob, shop_with,
}
import ./rules/place { places }
import ./rules/sight { Side }
import ./scene/targets { reachable }

const prime = prime_spot(5)

fn said(shop: Shop) -> Text { advice(shop, reachable(shop)) }

test "the advice follows a theft, and counts what's at stake" {
  var shop = shop_with(5)
  expect said(shop).starts_with("Not an orange out of place")
  hover_over(edit shop, prime)
  expect said(shop).starts_with("That one is holding up 7.")
  await_theft(edit shop, prime)
  expect said(shop) == "Plug the hole, or 7 oranges will fall!"
}

test "the advice is to plug a hole that a wedge is holding" {
  var shop = shop_with(5)
  expect shop.act(prime) == :wedge
  rob(edit shop, prime)
  expect said(shop).starts_with("Plug a wedged hole")
}

test "the advice tells what's in view from what's hidden" {
  expect said(shop_with(5, moldy: [at(0, 4, 1)])).starts_with("Mold drives shoppers away")
  expect said(shop_with(5, moldy: [at(0, 2, 2)])).starts_with("Flies")
  expect said(Shop(:monday, 1)).starts_with("Stack in the hollows")

  var shop = shop_with(5)
  expect shop.act(prime) == :wedge
  rob(edit shop, prime)
  for _ in 0..2 { shop.turn(0, :left) }
  expect said(shop).starts_with("There's a hollow round the back")
}

test "there's no alarm over a hole that nothing rests on" {
  var shop = shop_with(1)
  rob(edit shop, at(0, 0, 0))
  expect said(shop).starts_with("Stack in the hollows")
}

test "the advice is about a second display as much as the first" {
  (wanted, hidden) = (at(0, 4, 1, display: 1), at(0, 2, 2, display: 1))
  var stock =
    full_stock([1, 5], spot => if spot == hidden { 0 } else if spot == wanted { 2000 } else { 900 })
  _ = stock.deliver(1500)
  var shop = quiet_shop(stock)
  expect said(shop).starts_with("Flies")
  hover_over(edit shop, wanted)
  expect said(shop).starts_with("That one is holding up 7.")
  expect shop.act(wanted) == :wedge and said(shop).starts_with("Flies")
}

test "the advice isn't to turn a display for a hollow that no turn would show" {
  behind = at(0, 3, 1)
  has_more_mold = each(false, true)
  moldy: List<Spot> = if has_more_mold { [behind, at(1, 1, 1)] } else { [behind] }
  var shop = shop_with(5, moldy: moldy, crated: 2)
  rob(edit shop, prime)
  expect shop.act(behind) == :bin and shop.act(prime) == :plug
  expect said(shop).starts_with(if has_more_mold { "Flies" } else { "There's a hollow walled in" })
}

test "wherever a hollow is, the advice is to turn just when that would bring it in reach" {
  hole = Spot { display: 0, place: each(places(5)) }
  var stock = full_stock([5], _ => 900)
  _ = stock.deliver(1500)
  stock.wedge(hole)
  id = stock.pull(hole, :grocer)
  stock.discard(id, :moldy)

  var shop = quiet_shop(stock), turns = 0
  says_turn = said(shop).contains("Turn the display")
  while turns < 4 and not shop.can_reach(hole) {
    shop.turn(0, :left)
    turns += 1
  }

  expect says_turn == (0 < turns < 4)
}

test "in a ragged pile, the advice is to turn just when that would bring a hollow in reach" {
  var advised = 0
  for seed in 0..60 {
    var shop = quiet_shop(ragged_stock(seed))
    while reachable(shop).first_where(((_, kind)) => kind != :fruit) is some((spot, _)) {
      _ = shop.act(spot) catch _ { break }
    }

    if shop.stock.count(:crated) == 0 or reachable(shop).any(((_, kind)) => kind != :fruit) {
      continue
    }

    is_worth_turning =
      shop.stock.piles[0].hollows().any(place => comes_in_reach(shop, Spot { display: 0, place }))
    expect said(shop).contains("Turn the display") == is_worth_turning
    if is_worth_turning { advised += 1 }
  }

  expect advised > 0
}

test "fruit that only the player can see is counted by the advice, and is nothing to a shopper" {
  hidden = at(1, 1, 1)
  (freshness, side) = (each(0, 3000), each(Side.all))
  var shop = quiet_shop(low_stock(5, 2, spot => if spot == hidden { freshness } else { 900 }))
  for spot in [at(2, 0, 0), at(2, 2, 1), at(2, 1, 2)] { expect shop.act(spot) == :stack }
  expect shop.can_reach(hidden) and said(shop).starts_with("Mold drives") == (freshness == 0)

  shop.admit(:regular, 0, side, 0)
  while shop.visits[0].stage == :arriving { _ = shop.advance() }
  expect shop.visits[0].stage is :hovering(pick) and pick.place != hidden.place
}

test "with the crates empty, the advice is to buy one only in a week's morning" {
  shop = shop_with(5, crated: 0)
  expect said(shop).contains("Borrow")
  expect advice(shop, reachable(shop), is_morning: true).contains("Buy one")
}
