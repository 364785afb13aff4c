import json
import ./books { stars_for_week }
import ./fruit { Freshness, spotted }
import ./helpers { at, full_stock, idle, keep_shop, next_day }
import ./shop { Avalanche, without_head_start }
import ./stock { Spot, Stock }
import ./visit { Visit }
import ./tally { juice_offer, tally }

fn new_week(seed: Int = 1) -> Week { Week(Morning.first(seed)) }

// How many oranges are crated, stacked, held, sold and discarded.
fn counts(week: Week) -> [Int; 5] {
  all = tally(week.shop.stock.oranges)
  [all.crated, all.stacked, all.held, all.sold, all.discarded]
}

// Stacks oranges on the first display, from the table up.
fn stack(edit week: Week, count: Int) {
  for _ in 0..count {
    expect week.grant(:act(Spot { display: 0, place: week.shop.stock.piles[0].hollows()[0] }))
      == some(:stack)
  }
}

test "a week starts with $10, and the fruit of a single Monday" (seed: Int) {
  week = new_week(seed: seed)
  expect week.till() == 1000 and week.shop.stock == Shop(:monday, seed).stock
}

test "a crate costs $1.80, and is refused unless all 12 fit" {
  var week = new_week()
  week.buy_crate()
  expect week.till() == 820 and counts(week) == [36, 41, 0, 0, 0]
  stack(edit week, 11)
  expect week.buy_crate() fails Denial.no_room
  stack(edit week, 1)
  week.buy_crate()
  expect week.till() == 640 and counts(week) == [36, 53, 0, 0, 0]
}

test "once the shop is open, nothing can be bought, added or cleared" {
  var week = new_week()
  week.open()
  expect week.buy_crate() fails Denial.too_late
  expect week.add_display() fails Denial.too_late
  expect week.clear(0) fails Denial.too_late
}

test "clearing pays for what's stacked, gives back the wedge, and leaves the orange in hand" {
  var week = new_week()
  expect week.grant(:act(at(0, 4, 4))) == some(:wedge)
    and week.grant(:act(at(1, 1, 1))) == some(:lift)
  expect juice_offer(week.shop.stock.oranges, 0) == 200
  week.clear(0)
  expect week.till() == 1200 and week.shop.stock.wedges_left() == 3
  expect counts(week) == [24, 0, 1, 40, 0] and week.shop.best_avalanche is none
}

test "oranges that are put back cost nothing, and are stacked in the order that they first came" {
  var week = new_week()
  (early, late) = (at(1, 3, 3), at(2, 0, 0))
  expect week.grant(:act(late)) == some(:stack)
  ids = [early, late].map(spot => week.shop.stock.id_at(spot))
  for spot in each([early, late], [late, early]) {
    expect week.grant(:act(spot)) == some(:lift)
    _ = week.grant(:put_back)
  }

  expect counts(week) == [25, 40, 0, 0, 0] and week.till() == 1000
  expect week.grant(:act(late)) == some(:stack) and week.grant(:act(early)) == some(:stack)
  expect [late, early].map(spot => week.shop.stock.id_at(spot)) == ids
}

test "two displays can be added, for nothing but their rent" {
  var week = new_week()
  for _ in 0..2 { week.add_display() }
  expect week.add_display() fails Denial.no_floor
  expect week.shop.plan.widths == [5, 4, 6] and week.till() == 1000 and week.rent_due() == 1200
  expect week.grant(:act(at(0, 5, 5, display: 2))) == some(:stack)
}

test "however long a morning lasts, nothing happens" {
  var week = new_week()
  for _ in 0..600 { expect week.advance().is_empty() }
  expect week.shop.stock == week.dawn.stock and week.shop.tick == 0 and week.tomorrow() is none
}

test "a rent that empties the till is paid, and the week goes on with everything as it was" {
  var week = new_week()
  expect week.grant(:act(at(1, 1, 1))) == some(:lift)
  week.clear(0)
  for _ in 0..2 { week.add_display() }
  _ = week.grant(:turn(2, :right))
  week.toggle_deliveries()
  expect idle(edit week).all(event => event is :closing_bell) and week.best() is none
  expect week.account() == Account { morning: 1000, sales: 0, juice: 200, crates: 0, rent: 1200 }

  week = next_day(week)
  expect week.day() == :tuesday and week.till() == 0 and counts(week) == [24, 0, 1, 40, 0]
  expect week.shop.plan.widths == [5, 4, 6] and not week.takes_deliveries
  expect week.shop.displays.map(display => display.quarter_turns) == [0, 0, 3]
  expect week.buy_crate() fails Denial.no_money
}

test "deliveries come while they can be paid for, and a rent that can't be ends the week" {
  var week = new_week()
  week.clear(0)
  _ = idle(edit week)
  expect week.account() == Account { morning: 1000, sales: 0, juice: 205, crates: 3, rent: 400 }
  expect week.till() == 265 and counts(week) == [36, 0, 0, 41, 24] and not week.is_broke()

  week = next_day(week)
  expect idle(edit week).count(event => event is :unpaid_delivery) == 3
  expect week.account() == Account { morning: 265, sales: 0, juice: 0, crates: 1, rent: 0 }
  expect week.till() == 85 and counts(week) == [36, 0, 0, 41, 36]
  expect week.is_broke() and week.score() is none and week.tomorrow() is none
}

// A Monday with this stock and till, on which nobody comes.
fn quiet_week(stock: Stock, till: Int) -> Week {
  quiet(Week(Morning { seed: 1, till, stock, takes_deliveries: false }))
}

fn quiet(week: Week) -> Week {
  plan = Plan { ..week.shop.plan, reluctance: 1_000_000 }
  Week { ..week, shop: without_head_start(plan, week.shop.stock, week.shop.rng) }
}

test "a delivery takes the till's last $1.80, and one that was stopped isn't made up for" {
  (till, crates) = each((179, 0), (180, 1), (1000, 2))
  var week = quiet_week(Stock([5]), till)
  week.open()
  for _ in 0..220 { expect week.advance().is_empty() }
  week.toggle_deliveries()
  _ = idle(edit week)
  expect week.account().crates == crates and counts(week)[0] == 12 * crates
}

test "each day of a week has its usual hours, crowd, trade, heat and delivery times" {
  var week = Week(Morning { seed: 1, till: 10_000, stock: Stock([5]) })
  for day in Day.all {
    expect week.shop.plan == Plan { ..day.plan(), widths: [5] } and week.score() is none
    _ = idle(edit week)
    expect week.account().crates == [3, 4, 5, 6, 7, 10][Int(day)]
    if day != :saturday { week = next_day(week) }
  }

  expect week.score() == 10_000 - 35 * 180 - 6 * 400 and week.tomorrow() is none
}

test "Saturday's rent has to be paid too, and a till that it empties is a score" {
  (till, score) = each((2400, some(0)), (2399, none))
  var week = quiet_week(Stock([5]), till)
  for _ in 0..5 {
    _ = idle(edit week)
    week = next_day(week)
  }

  _ = idle(edit week)
  expect week.score() == score and week.is_broke() == (score is none)
}

test "an orange that would last 120 seconds on a single day lasts 240, until Wednesday" {
  // An odd tick after Monday's bell isn't lost overnight.
  overtime = each(0, 1)
  var week = quiet_week(full_stock([1], _ => 1200), 1000), ticks = 0
  week.open()
  for _ in 0..overtime { _ = week.advance() }
  week = quiet(week)
  while not week.shop.stock.oranges[0].is_moldy() {
    if week.hour == :evening { week = quiet(next_day(week)) }
    week.open()
    _ = week.advance()
    ticks += 1
  }

  expect overtime + ticks == 2400 and week.day() == :wednesday
}

test "mold infects in a week just as it does on a single day with the same luck" (seed: u8) {
  stock = full_stock([2], spot => if spot == at(0, 0, 0) { 0 } else { 2000 })
  var week = quiet(Week(Morning { seed, stock })), single = copy week.shop
  week.open()
  for _ in 0..spotted {
    _ = (week.advance(), single.advance())
    expect week.shop.stock.oranges.map(orange => orange.is_spoiled())
      == single.stock.oranges.map(orange => orange.is_spoiled())
  }
}

fn score_of(seed: Int, clears: Bool) -> Int {
  var week = new_week(seed: seed)
  loop {
    _ = keep_shop(edit week, clears: clears)
    week = Week(week.tomorrow() else return week.score() else 0)
  }
}

test "a simple player usually earns two stars or more, and less if they never clear" {
  set_time_limit(120s)
  scores = List.filled_by(10, seed => score_of(seed, true))
  expect scores.count(score => stars_for_week(score) >= 2) > 5
  expect List.filled_by(10, seed => score_of(seed, false)).sum() < scores.sum()
}

test "all week, each receipt is what happened that day, and the best avalanche is the first largest" {
  var week = new_week(seed: each(0..6)), till = 1000, falls = List<(Day, Avalanche)>()
  loop {
    events = keep_shop(edit week)
    (before, after) = (week.dawn.stock, week.shop.stock)
    expected = Account {
      morning: till,
      sales: events.sum(event => if event is :sale(_, grade) { grade.cents } else { 0 }),
      juice: 5 * (after.count(:sold(:juicer)) - before.count(:sold(:juicer))),
      crates: (after.oranges.size - before.oranges.size) / 12,
      rent: if week.is_broke() { 0 } else { 400 * after.piles.size },
    }

    till += expected.sales + expected.juice - 180 * expected.crates - expected.rent
    expect week.account() == expected and week.till() == till and till >= 0
    for event in events {
      if event is :collapse(avalanche) { falls.push((week.day(), avalanche)) }
    }

    largest = falls.map(((_, fall)) => fall.fallen.size).max()
    expect week.best().map(best => (best.day, best.avalanche))
      == falls.first_where(((_, fall)) => fall.fallen.size == largest)
    week = Week(week.tomorrow() else break)
    expect week.shop.stock == after
  }
}

// Brings in a commuter whose whim leads them to an orange that's holding up nine.
fn bring_down_nine(edit week: Week, display: Size) {
  for whim in 0..101 {
    visit = Visit { shopper: :commuter, display, side: :left, whim: u16(whim) }
    place = visit.gaze(0).choose(week.shop.stock) else panic("there's nothing on offer")
    if week.shop.stock.piles[display].load_on(place) == 9 {
      return week.shop.admit(visit.shopper, display, visit.side, visit.whim)
    }
  }
}

test "of avalanches of nine on Tuesday and Friday, with reloads between, Tuesday's is the best" {
  stock = full_stock([6, 6], _ => 3000)
  var week = quiet(Week(Morning { seed: 1, till: 20_000, stock, quarter_turns: [0, 0] }))
  for day in Day.all {
    if day is :tuesday | :friday { bring_down_nine(edit week, Int(day == :friday)) }
    _ = idle(edit week)
    expect week.shop.best_avalanche?.fallen.size
      == if day is :tuesday | :friday { some(9) } else { none }
    week = quiet(Week(json.decode<Morning>(json.encode(week.tomorrow() else break))))
  }

  expect week.best().map(best => (best.day, best.avalanche.culprit.display)) == some((:tuesday, 0))
}
