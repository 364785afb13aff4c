// A week in the shop: one day of it, and the money that's been made so far.
import random
import ./books { Account, crate_price, display_rent, week_widths }
import ./days { Day, Plan }
import ./grocer { Move }
import ./morning { Highlight, Morning }
import ./place { Width }
import ./shop { Event, Shop }
import ./sight { Side }
import ./stock { Spot }
import ./supply { crate_room, crate_size }
import ./tally { juice_takings, takings }

pub type Hour = morning | trading | evening

pub table Denial | reason: Str {
  too_late       | "That can only be done in the morning."
  no_money       | "There isn't enough in the till for a crate."
  no_room        | "A whole crate wouldn't fit. Stack some fruit first."
  no_floor       | "There's no room for a fourth display."
}

pub type Week {
  // This morning as it began.
  pub readonly dawn: Morning,
  pub readonly shop: Shop,
  pub readonly hour: Hour = :morning,
  // How many crates have been paid for today.
  crates: Int = 0,
  // The rent that's been paid today.
  rent: Int = 0,
  pub readonly takes_deliveries: Bool,
  // Fruit ages on every other tick, and this says whether the next is one of those.
  is_aging: Bool,
}

// Each day has its own run of luck, so it doesn't matter whether the page was reloaded overnight.
pub fn Week.new(take dawn: Morning) -> Week {
  plan = Plan { ..dawn.day().plan(), widths: dawn.stock.piles.map(pile => pile.width) }
  rng = random.stream(dawn.seed, dawn.days.size + 1)
  shop = Shop.noticed(plan, dawn.stock, dawn.quarter_turns.map(turns => Int(turns)), rng)
  Week { takes_deliveries: dawn.takes_deliveries, is_aging: dawn.is_aging, dawn, shop }
}

pub fn Week.day(self) -> Day { @dawn.day() }

// Today's receipt so far. Sales and juice are read from the ledger, so they can't stray from it.
pub fn Week.account(self) -> Account {
  Account {
    morning: @dawn.till,
    sales: takings(@shop.stock.oranges) - takings(@dawn.stock.oranges),
    juice: juice_takings(@shop.stock.oranges) - juice_takings(@dawn.stock.oranges),
    crates: @crates,
    rent: @rent,
  }
}

pub fn Week.till(self) -> Int { @account().till() }

pub fn Week.rent_due(self) -> Int { display_rent * @shop.displays.size }

pub fn Week.act(edit self, spot: Spot) -> Move { @shop.act(spot) }

pub fn Week.turn(edit self, display: Size, toward: Side) { @shop.turn(display, toward) }

pub fn Week.buy_crate(edit self) {
  if @hour != :morning { fail Denial.too_late }
  if @till() < crate_price { fail Denial.no_money }
  if @shop.stock.count(:crated) + crate_size > crate_room { fail Denial.no_room }

  @shop.take_crate()
  @crates += 1
}

// The width of the display that could be added next.
pub fn Week.next_width(self) -> Width? { week_widths.get(@shop.displays.size) }

pub fn Week.add_display(edit self) {
  if @hour != :morning { fail Denial.too_late }
  width = @next_width() else fail Denial.no_floor
  @shop.add_display(width)
}

pub fn Week.clear(edit self, display: Size) {
  if @hour != :morning { fail Denial.too_late }
  @shop.clear(display)
}

pub fn Week.open(edit self) {
  if @hour == :morning { @hour = :trading }
}

pub fn Week.toggle_deliveries(edit self) { @takes_deliveries = not @takes_deliveries }

// Moves on by a tick if the shop is trading, and pays the rent if that ends the day.
pub fn Week.advance(edit self) -> List<Event> {
  if @hour != :trading { return [] }

  is_due = @takes_deliveries and @shop.ticks_until_crate() == 1
  is_paid = is_due and @till() >= crate_price
  var events = @shop.advance(takes_delivery: is_paid, is_aging: @is_aging)
  @is_aging = not @is_aging
  if is_paid { @crates += 1 } else if is_due { events.push(:unpaid_delivery) }

  if @shop.is_over() {
    if @till() >= @rent_due() { @rent = @rent_due() }
    @hour = :evening
  }

  events
}

// Whether the week has ended because the till couldn't pay the rent.
pub fn Week.is_broke(self) -> Bool { @hour == :evening and @rent < @rent_due() }

pub fn Week.score(self) -> Int? {
  if @hour == :evening and @day() == :saturday and not @is_broke() { @till() } else { none }
}

// The receipts so far, with today's.
pub fn Week.days(self) -> List<Account> { @dawn.days + [@account()] }

// The week's largest avalanche so far, and the earlier one of a tie.
pub fn Week.best(self) -> Highlight? {
  avalanche = @shop.best_avalanche else return @dawn.best
  if @dawn.best is some(earlier) and earlier.avalanche.fallen.size >= avalanche.fallen.size {
    return earlier
  }

  Highlight { day: @day(), avalanche }
}

// This is none until the evening, and after the last one.
pub fn Week.tomorrow(self) -> Morning? {
  if @hour != :evening or @is_broke() or @day() == :saturday { return none }

  Morning {
    seed: @dawn.seed,
    days: @days(),
    till: @till(),
    stock: @shop.stock,
    quarter_turns: @shop.displays.map(display => display.quarter_turns.floor_mod(4)),
    takes_deliveries: @takes_deliveries,
    is_aging: @is_aging,
    best: @best(),
  }
}
