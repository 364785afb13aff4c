import ./rules/helpers { at, full_stock }
import ./rules/visit { Pick, Stage, Visit }
import ./scene/targets { reachable }

fn shop_with(moldy: [Spot]) -> Shop {
  var stock = full_stock([5], spot => if moldy.has(spot) { 0 } else { 900 })
  _ = stock.deliver(1500)
  Shop { ..Shop(:monday, 1), stock }
}

fn said(shop: Shop) -> Text { advice(shop, reachable(shop)) }

test "the advice follows a theft, and counts what's at stake" {
  var shop = shop_with([])
  expect said(shop).starts_with("Not an orange out of place")
  stage = Stage.hovering(Pick { place: at(0, 4, 1).place, orange: 21 })
  shop.visits.push(Visit { shopper: :regular, display: 0, side: :left, whim: 0, stage })
  expect said(shop).starts_with("That one is holding up 7.")
  _ = shop.stock.pull(at(0, 4, 1), :shopper)
  expect said(shop) == "Plug the hole, or 7 oranges will fall!"
  shop.stock.wedge(at(0, 4, 1))
  expect said(shop).starts_with("Plug a wedged hole")
}

test "the advice tells what's in view from what's hidden" {
  expect said(shop_with([at(0, 4, 1)])).starts_with("Mold drives shoppers away")
  expect said(shop_with([at(0, 2, 2)])).starts_with("Flies")
  expect said(Shop(:monday, 1)).starts_with("Stack in the hollows")

  var shop = shop_with([])
  shop.stock.wedge(at(0, 0, 1))
  _ = shop.stock.pull(at(0, 0, 1), :shopper)
  expect said(shop).starts_with("There's a hollow round the back")
}

test "there's no alarm over a hole that nothing rests on" {
  var shop = shop_with([])
  _ = shop.stock.pull(at(4, 0, 0), :shopper)
  expect said(shop).starts_with("Stack in the hollows")
}
