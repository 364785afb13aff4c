import ./helpers { at, full_stock }
import ./grocer { is_walled_in }
import ./tally { Census, Tally, census, juice_offer, juice_takings, sold_as, takings, tally }

test "an orange is counted at each stage of its way from the crate to a shopper's bag" {
  var stock = Stock([2])
  id = stock.deliver(1500)
  expect tally(stock.oranges) == Tally { crated: 1 }
  stock.stack(id, at(0, 1, 1))
  expect tally(stock.oranges) == Tally { stacked: 1 }
  expect stock.pull(at(0, 1, 1), :shopper) == id
  expect tally(stock.oranges) == Tally { held: 1 } and takings(stock.oranges) == 0
  stock.sell(id)
  expect tally(stock.oranges) == Tally { sold: 1 } and takings(stock.oranges) == 60
}

test "what falls from one display is discarded, and the next display is left alone" {
  var stock = full_stock([3, 3], _ => 1000)
  _ = stock.pull(at(0, 0, 1, display: 1), :shopper)
  expect stock.release(at(0, 0, 1, display: 1)).size == 3
  expect tally(stock.oranges) == Tally { stacked: 24, held: 1, discarded: 3 }
  expect stock.count(:discarded(:fell)) == 3 and stock.piles[0].fruit.size == 14
}

test "an orange fetches the price of its grade" {
  freshness: [Freshness] = [1, 499, 500, 1199, 1200]
  var stock = full_stock([5], spot => freshness[spot.place.column])
  for column in 0..5 {
    id = stock.pull(at(0, 0, column), :shopper)
    stock.sell(id)
  }

  expect Grade.all.map(grade => sold_as(stock.oranges, grade)) == [0, 2, 2, 1]
  expect takings(stock.oranges) == 25 + 25 + 40 + 40 + 60
}

test "a display's census puts each of its oranges in one class, and leaves out the next display" {
  freshness: [Freshness] = [0, spotted, spotted + 1, 499, 500, 1200]
  stock = full_stock([2, 6], spot => if spot.place.row == 5 {
    freshness[spot.place.column]
  } else {
    1199
  })

  expect census(stock.oranges, 0) == Census { good: 5 }
  expect census(stock.oranges, 1) == Census { prime: 1, good: 86, tired: 2, spoiled: 2 }
}

test "30 oranges, with 3 moldy, 2 spotted and a walled-in wedge, clear for $1.25" {
  freshness: [Freshness] = [0, 0, 0, 1, spotted, spotted + 1, 900]
  var stock = full_stock([3, 4], spot => if spot.display == 1 and spot.place.layer == 0 {
    freshness[min(spot.place.row * 4 + spot.place.column, 6)]
  } else {
    900
  })

  for spot in [at(0, 2, 2), at(0, 1, 1, display: 1)] { stock.wedge(spot) }
  expect is_walled_in(stock.piles[1], at(0, 1, 1).place) and juice_offer(stock.oranges, 1) == 125

  untouched = stock.piles[0]
  stock.clear(1)
  expect tally(stock.oranges) == Tally { stacked: 14, sold: 25, discarded: 5 }
  expect juice_takings(stock.oranges) == 125 and takings(stock.oranges) == 0
  expect stock.wedges_left() == 2 and stock.piles == [untouched, Pile(4)]
  expect stock.count(:discarded(:fell)) == 0
}
