import ./helpers { at }
import ./tally { juice_offer, tally }

fn new_week(seed: Int = 1) -> Week { Week(Morning.first(seed)) }

// How many oranges are crated, stacked, held, sold and discarded.
fn counts(week: Week) -> [Int; 5] {
  all = tally(week.shop.stock.oranges)
  [all.crated, all.stacked, all.held, all.sold, all.discarded]
}

// Stacks oranges on the first display, from the table up.
fn stack(edit week: Week, count: Int) {
  for _ in 0..count {
    expect week.act(Spot { display: 0, place: week.shop.stock.piles[0].hollows()[0] }) == :stack
  }
}

test "a week starts with $10, and the fruit of a single Monday" (seed: Int) {
  week = new_week(seed: seed)
  expect week.till() == 1000 and week.shop.stock == Shop(:monday, seed).stock
}

test "a crate costs $1.80, and is refused unless all 12 fit" {
  var week = new_week()
  week.buy_crate()
  expect week.till() == 820 and counts(week) == [36, 41, 0, 0, 0]
  stack(edit week, 11)
  expect week.buy_crate() fails Denial.no_room
  stack(edit week, 1)
  week.buy_crate()
  expect week.till() == 640 and counts(week) == [36, 53, 0, 0, 0]
}

test "once the shop is open, nothing can be bought, added or cleared" {
  var week = new_week()
  week.open()
  expect week.buy_crate() fails Denial.too_late
  expect week.add_display() fails Denial.too_late
  expect week.clear(0) fails Denial.too_late
}

test "clearing pays for what's stacked, gives back the wedge, and leaves the orange in hand" {
  var week = new_week()
  expect week.act(at(0, 4, 4)) == :wedge and week.act(at(1, 1, 1)) == :lift
  expect juice_offer(week.shop.stock.oranges, 0) == 200
  week.clear(0)
  expect week.till() == 1200 and week.shop.stock.wedges_left() == 3
  expect counts(week) == [24, 0, 1, 40, 0] and week.shop.best_avalanche is none
}

test "two displays can be added, for nothing but their rent" {
  var week = new_week()
  for _ in 0..2 { week.add_display() }
  expect week.add_display() fails Denial.no_floor
  expect week.shop.plan.widths == [5, 4, 6] and week.till() == 1000 and week.rent_due() == 1200
  expect week.act(at(0, 5, 5, display: 2)) == :stack
}
