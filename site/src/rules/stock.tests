import ./helpers { at, full_stock }
import ./tally { Tally, sold_as, takings, tally }

test "an orange is counted at each stage of its way from the crate to a shopper's bag" {
  var stock = Stock([2])
  id = stock.deliver(1500)
  expect tally(stock.oranges) == Tally { crated: 1 }
  stock.stack(id, at(0, 1, 1))
  expect tally(stock.oranges) == Tally { stacked: 1 }
  expect stock.pull(at(0, 1, 1), :shopper) == id
  expect tally(stock.oranges) == Tally { held: 1 } and takings(stock.oranges) == 0
  stock.sell(id)
  expect tally(stock.oranges) == Tally { sold: 1 } and takings(stock.oranges) == 60
}

test "what falls from one display is discarded, and the next display is left alone" {
  var stock = full_stock([3, 3], _ => 1000)
  _ = stock.pull(at(0, 0, 1, display: 1), :shopper)
  expect stock.release(at(0, 0, 1, display: 1)).size == 3
  expect tally(stock.oranges) == Tally { stacked: 24, held: 1, discarded: 3 }
  expect stock.count(:discarded(:fell)) == 3 and stock.piles[0].fruit.size == 14
}

test "an orange fetches the price of its grade" {
  freshness: [Freshness] = [1, 499, 500, 1199, 1200]
  var stock = full_stock([5], spot => freshness[spot.place.column])
  for column in 0..5 {
    id = stock.pull(at(0, 0, column), :shopper)
    stock.sell(id)
  }

  expect Grade.all.map(grade => sold_as(stock.oranges, grade)) == [0, 2, 2, 1]
  expect takings(stock.oranges) == 25 + 25 + 40 + 40 + 60
}
