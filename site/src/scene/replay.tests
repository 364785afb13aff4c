import ../rules/helpers { full_stock, quiet_shop }

test "a replay shows the pile before the theft, then with its hole, then as it was left" {
  var shop = quiet_shop(full_stock([5], _ => 2000))
  shop.admit(:regular, 0, :left, 0)
  while shop.best_avalanche is none { _ = shop.advance() }
  var replay = Replay(shop.best_avalanche else panic("nothing fell"))

  expect replay.pile().fruit.size == 55 and replay.culprit().0.visit.stage is :hovering(_)
  replay.advance(2.0)
  expect replay.pile().fruit.size == 54 and not replay.has_fallen()
  replay.advance(1.0)
  expect replay.pile() == shop.stock.piles[0]
  expect replay.tumble.balls.size == shop.stock.count(:discarded(:fell))
  for _ in 0..70 { replay.advance(0.1) }
  expect replay.is_over()
}
