// A week in the shop: one day of it, and the money that's been made so far.
import random
import ./books { Account, crate_price, display_rent, week_widths }
import ./days { Day, Plan }
import ./grocer { Move }
import ./morning { Morning }
import ./place { Width }
import ./shop { Shop }
import ./sight { Side }
import ./stock { Spot }
import ./supply { crate_room, crate_size }
import ./tally { juice_takings, takings }

pub type Hour = morning | trading

pub table Denial | reason: Str {
  too_late       | "That can only be done in the morning."
  no_money       | "There isn't enough in the till for a crate."
  no_room        | "A whole crate wouldn't fit. Stack some fruit first."
  no_floor       | "There's no room for a fourth display."
}

pub type Week {
  // This morning as it began.
  pub readonly dawn: Morning,
  pub readonly shop: Shop,
  pub readonly hour: Hour = :morning,
  // How many crates have been paid for today.
  crates: Int = 0,
}

// Each day has its own run of luck, so it doesn't matter whether the page was reloaded overnight.
pub fn Week.new(take dawn: Morning) -> Week {
  plan = Plan { ..dawn.day().plan(), widths: dawn.stock.piles.map(pile => pile.width) }
  rng = random.stream(dawn.seed, dawn.days.size + 1)
  shop = Shop.noticed(plan, dawn.stock, dawn.quarter_turns.map(turns => Int(turns)), rng)
  Week { dawn, shop }
}

pub fn Week.day(self) -> Day { @dawn.day() }

// Today's receipt so far. Sales and juice are read from the ledger, so they can't stray from it.
pub fn Week.account(self) -> Account {
  Account {
    morning: @dawn.till,
    sales: takings(@shop.stock.oranges) - takings(@dawn.stock.oranges),
    juice: juice_takings(@shop.stock.oranges) - juice_takings(@dawn.stock.oranges),
    crates: @crates,
    rent: 0,
  }
}

pub fn Week.till(self) -> Int { @account().till() }

pub fn Week.rent_due(self) -> Int { display_rent * @shop.displays.size }

pub fn Week.act(edit self, spot: Spot) -> Move { @shop.act(spot) }

pub fn Week.turn(edit self, display: Size, toward: Side) { @shop.turn(display, toward) }

pub fn Week.buy_crate(edit self) {
  if @hour != :morning { fail Denial.too_late }
  if @till() < crate_price { fail Denial.no_money }
  if @shop.stock.count(:crated) + crate_size > crate_room { fail Denial.no_room }

  @shop.take_crate()
  @crates += 1
}

// The width of the display that could be added next.
pub fn Week.next_width(self) -> Width? { week_widths.get(@shop.displays.size) }

pub fn Week.add_display(edit self) {
  if @hour != :morning { fail Denial.too_late }
  width = @next_width() else fail Denial.no_floor
  @shop.add_display(width)
}

pub fn Week.clear(edit self, display: Size) {
  if @hour != :morning { fail Denial.too_late }
  @shop.clear(display)
}

pub fn Week.open(edit self) {
  if @hour == :morning { @hour = :trading }
}
