import random
import ./fruit { spotted }
import ./helpers { at, full_stock }

test "a moldy corner infects the three that it touches, and no others" (seed: u8) {
  var stock = full_stock([4, 4], spot => if spot == at(0, 0, 0) { 0 } else { 900 })
  var rng = random.new(seed)
  for _ in 0..200 { spread_mold(edit stock, 50, edit rng) }

  infected = stock.oranges.filter(orange => orange.freshness == spotted)
  expect infected.map(orange => orange.whereabouts)
    == [:stacked(at(0, 0, 1)), :stacked(at(0, 1, 0)), :stacked(at(1, 0, 0))]
  expect mold_on(stock, 0) == 1
  stock.ripen(spotted)
  expect mold_on(stock, 0) == 4 and mold_on(stock, 1) == 0
}

test "mold that has been taken out of the pile infects nothing" {
  var stock = full_stock([3], spot => if spot == at(0, 0, 0) { 0 } else { 900 })
  var rng = random.new(1)
  _ = stock.pull(at(0, 0, 0), :grocer)
  for _ in 0..200 { spread_mold(edit stock, 50, edit rng) }
  expect stock.oranges.count(orange => orange.freshness == 900) == 13
}

test "fruit ages on display, but not in the crate" {
  var stock = full_stock([1], _ => 5)
  _ = stock.deliver(5)
  stock.ripen(3)
  stock.ripen(3)
  expect stock.oranges.map(orange => orange.freshness) == [0, 5]
}

test "mold spreads on a wide second display, and not to the small one beside it" {
  var stock = full_stock([1, 4], spot => if spot == at(0, 3, 3, display: 1) { 0 } else { 900 })
  var rng = random.new(1)
  for _ in 0..200 { spread_mold(edit stock, 50, edit rng) }
  stock.ripen(spotted)
  expect mold_on(stock, 0) == 0 and mold_on(stock, 1) == 4
}
