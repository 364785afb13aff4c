// A week in the shop: one day of it, and the money that's been made so far.
import random
import ./books { Account, crate_price, display_rent, week_widths }
import ./days { Day, Plan }
import ./grocer { Move, is_put_back }
import ./income { income, income_is_kept, income_is_sales_and_juice, income_of_clearing }
import ./morning { Highlight, Morning }
import ./place { Width }
import ./shop { Event, Request, Shop }
import ./stock { is_cleared, keeps_the_past }
import ./supply { crate_room, crate_size }
import ./tally { juice_offer, juice_takings, takings }

pub type Hour = morning | trading | evening

pub table Denial | reason: Str {
  too_late       | "That can only be done in the morning."
  no_money       | "There isn't enough in the till for a crate."
  no_room        | "A whole crate wouldn't fit. Stack some fruit first."
  no_floor       | "There's no room for a fourth display."
}

pub type Week {
  // This morning as it began.
  pub readonly dawn: Morning,
  pub readonly shop: Shop,
  pub readonly hour: Hour = :morning,
  // How many crates have been paid for today.
  crates: Int = 0,
  // The rent that's been paid today.
  rent: Int = 0,
  pub readonly takes_deliveries: Bool,
  // Fruit ages on every other tick, and this says whether the next is one of those.
  is_aging: Bool,
}
  // The till is never below zero.
  claim @cash() >= 0
  // Each crate that has come today was paid for, and each that was paid for has come.
  claim @shop.stock.oranges.size == @dawn.stock.oranges.size + 12 * @crates
  // The rent is paid in full or not at all, and only once the last shopper has left.
  claim @rent == 0 or (@hour == :evening and @rent == 400 * @shop.displays.size)
  claim if @hour != :trading { @shop.visits.is_empty() }
  claim every method { keeps_the_past(old @shop.stock.oranges, @shop.stock.oranges) }
  claim every method { identical(@dawn, old @dawn) }

// What the till should hold, in the claims' own terms.
spec fn Week.cash(self) -> Int {
  @dawn.till + income(@shop.stock.oranges) - income(@dawn.stock.oranges) - 180 * @crates - @rent
}

// Each day has its own run of luck, so it doesn't matter whether the page was reloaded overnight.
pub fn Week.new(take dawn: Morning) -> Week {
  require dawn.stock.is_at_rest() and dawn.till >= 0
  claim identical(result.dawn, dawn) and identical(result.shop.stock, dawn.stock)
  claim result.hour == :morning and result.cash() == dawn.till
  claim result.takes_deliveries == dawn.takes_deliveries
  claim every index, display in result.shop.displays {
    display.quarter_turns == dawn.quarter_turns[index]
  }

  plan = Plan { ..dawn.day().plan(), widths: dawn.stock.piles.map(pile => pile.width) }
  rng = random.stream(dawn.seed, dawn.days.size + 1)
  shop = Shop.at_opening(plan, dawn.stock, dawn.quarter_turns.map(turns => Int(turns)), rng)
  Week { takes_deliveries: dawn.takes_deliveries, is_aging: dawn.is_aging, dawn, shop }
}

pub fn Week.day(self) -> Day { @dawn.day() }

// Today's receipt so far. Sales and juice are read from the ledger, so they can't stray from it.
pub fn Week.account(self) -> Account {
  claim result.morning == @dawn.till and result.crates == @crates and result.rent == @rent
  claim result.morning + result.sales + result.juice - 180 * result.crates - result.rent == @cash()

  proof income_is_sales_and_juice(@shop.stock.oranges)

  // The same goes for what had come in by dawn.
  proof income_is_sales_and_juice(@dawn.stock.oranges)
  Account {
    morning: @dawn.till,
    sales: takings(@shop.stock.oranges) - takings(@dawn.stock.oranges),
    juice: juice_takings(@shop.stock.oranges) - juice_takings(@dawn.stock.oranges),
    crates: @crates,
    rent: @rent,
  }
}

pub fn Week.till(self) -> Int {
  claim result == @cash()
  claim if @dawn.is_sound() {
    spent = @dawn.days.sum(day => 180 * day.crates + day.rent) + 180 * @crates + @rent
    result == 1000 + income(@shop.stock.oranges) - spent
  }

  @account().till()
}

pub fn Week.rent_due(self) -> Int { display_rent * @shop.displays.size }

pub fn Week.grant(edit self, request: Request) -> Move? {
  claim @cash() == old @cash()
  claim if fails {
    identical(self, old self)
  } else if request == :put_back {
    is_put_back(old @shop.stock.oranges, @shop.stock.oranges)
  }

  move = @shop.grant(request)
  proof income_is_kept(old @shop.stock.oranges, @shop.stock.oranges)
  move
}

pub fn Week.buy_crate(edit self) {
  spec crated = old @shop.stock.count(:crated)
  claim succeeds == (old @hour == :morning and old @cash() >= 180 and crated <= 24)
  claim if fails {
    identical(self, old self)
  } else {
    @cash() == old @cash() - 180 and @shop.stock.count(:crated) == crated + 12
  }

  if @hour != :morning { fail Denial.too_late }
  if @till() < crate_price { fail Denial.no_money }
  if @shop.stock.count(:crated) + crate_size > crate_room { fail Denial.no_room }

  @shop.take_crate()
  @crates += 1
  proof income_is_kept(old @shop.stock.oranges, @shop.stock.oranges)
}

// The width of the display that could be added next.
pub fn Week.next_width(self) -> Width? { week_widths.get(@shop.displays.size) }

pub fn Week.add_display(edit self) {
  claim succeeds == (old @hour == :morning and old @shop.displays.size < 3)
  claim if fails { identical(self, old self) }
  claim @cash() == old @cash()

  if @hour != :morning { fail Denial.too_late }
  width = @next_width() else fail Denial.no_floor
  @shop.add_display(width)
}

pub fn Week.clear(edit self, display: Size) {
  claim succeeds == (old @hour == :morning)
  claim if fails {
    identical(self, old self)
  } else {
    is_cleared(old @shop.stock, @shop.stock, display)
      and @cash() == old @cash() + juice_offer(old @shop.stock.oranges, display)
  }

  claim identical(@shop.best_avalanche, old @shop.best_avalanche)

  if @hour != :morning { fail Denial.too_late }
  @shop.clear(display)
  proof income_of_clearing(old @shop.stock.oranges, @shop.stock.oranges, display)
}

pub fn Week.open(edit self) {
  if @hour == :morning { @hour = :trading }
}

pub fn Week.toggle_deliveries(edit self) { @takes_deliveries = not @takes_deliveries }

// Moves on by a tick if the shop is trading, and pays the rent if that ends the day.
pub fn Week.advance(edit self) -> List<Event> {
  // Until the shop opens, and once the day is over, nothing happens at all.
  claim if old @hour != :trading { identical(self, old self) and result.is_empty() }

  // A delivery comes just when it's due, hasn't been stopped, and can be paid for.
  spec is_wanted =
    old @hour == :trading and old @takes_deliveries and old @shop.ticks_until_crate() == 1
  claim @crates == old @crates + if is_wanted and old @cash() >= 180 { 1 } else { 0 }
  claim if is_wanted and old @cash() < 180 { result.any(event => event is :unpaid_delivery) }

  // The rent falls due as the day ends, and goes unpaid only if the till is short of it.
  claim if old @hour == :trading {
    @hour == if @shop.is_over() { :evening } else { :trading }
  }

  claim if old @hour == :trading and @hour == :evening and @rent == 0 {
    @shop.displays.size == 0 or @cash() < 400 * @shop.displays.size
  }

  if @hour != :trading { return [] }

  is_due = @takes_deliveries and @shop.ticks_until_crate() == 1
  is_paid = is_due and @till() >= crate_price
  var events = @shop.advance(takes_delivery: is_paid, is_aging: @is_aging)
  proof income_is_kept(old @shop.stock.oranges, @shop.stock.oranges)
  @is_aging = not @is_aging
  if is_paid { @crates += 1 } else if is_due { events.push(:unpaid_delivery) }

  if @shop.is_over() {
    if @till() >= @rent_due() { @rent = @rent_due() }
    @hour = :evening
  }

  events
}

// Whether the week has ended because the till couldn't pay the rent.
pub fn Week.is_broke(self) -> Bool { @hour == :evening and @rent < @rent_due() }

pub fn Week.score(self) -> Int? {
  spec is_finished =
    @hour == :evening and @rent == 400 * @shop.displays.size and @day() == :saturday
  claim if is_finished { result is some(score) and score == @cash() } else { result is none }

  if @hour == :evening and @day() == :saturday and not @is_broke() { @till() } else { none }
}

// The receipts so far, with today's.
pub fn Week.days(self) -> List<Account> { @dawn.days + [@account()] }

// The week's largest avalanche so far, and the earlier one of a tie.
pub fn Week.best(self) -> Highlight? {
  claim if @shop.best_avalanche is some(fall)
      and (@dawn.best is none
        or (@dawn.best is some(kept) and kept.avalanche.fallen.size < fall.fallen.size)) {
    result is some(best) and identical(best.avalanche, fall) and best.day == @day()
  } else {
    identical(result, @dawn.best)
  }

  avalanche = @shop.best_avalanche else return @dawn.best
  if @dawn.best is some(earlier) and earlier.avalanche.fallen.size >= avalanche.fallen.size {
    return earlier
  }

  Highlight { day: @day(), avalanche }
}

// This is none until the evening, and after the last one.
pub fn Week.tomorrow(self) -> Morning? {
  // The night changes no orange and no wedge, and the next day starts from this evening's till.
  claim if result is some(morning) {
    identical(morning.stock, @shop.stock)
      and morning.till == @cash()
      and morning.takes_deliveries == @takes_deliveries
      and if @dawn.is_sound() { morning.is_sound() }
  }

  claim (result is not none)
    == (@hour == :evening and @rent == 400 * @shop.displays.size and @day() != :saturday)

  if @hour != :evening or @is_broke() or @day() == :saturday { return none }

  Morning {
    seed: @dawn.seed,
    days: @days(),
    till: @till(),
    stock: @shop.stock,
    quarter_turns: @shop.displays.map(display => display.quarter_turns.floor_mod(4)),
    takes_deliveries: @takes_deliveries,
    is_aging: @is_aging,
    best: @best(),
  }
}
