// A morning of the week as it begins, which is all that's kept overnight.
import json { Json }
import random
import ./books { Account, display_rent, starting_till, week_widths }
import ./days { Day }
import ./fruit { ticks_a_second }
import ./income { income, income_is_sales_and_juice }
import ./shop { Avalanche }
import ./stock { Stock }
import ./supply { crate_room, crate_size, opening_stock }
import ./tally { juice_takings, takings }

pub type Turn = Int where 0 <= it < 4

pub data Highlight { day: Day, avalanche: Avalanche }

pub data Morning {
  seed: Int,
  // The receipts of the days before.
  days: List<Account> = [],
  till: Int = starting_till,
  stock: Stock,
  quarter_turns: List<Turn> = [0],
  takes_deliveries: Bool = true,
  is_aging: Bool = false,
  best: Highlight? = none,
}

pub Morning is Json

// Whether the till is $10, plus sales and juice, less crates and rent.
pub spec fn is_balanced(till: Int, stock: Stock, days: [Account]) -> Bool {
  till >= 0 and till == 1000 + income(stock.oranges) - days.sum(day => 180 * day.crates + day.rent)
}

// Whether a week can go on from here.
pub spec fn Morning.is_sound(self) -> Bool {
  @stock.is_untouched() and is_balanced(@till, @stock, @days)
}

// Monday's morning, which has the fruit of a single Monday with this seed.
pub fn Morning.first(seed: Int) -> Morning {
  claim result.is_sound() and result.till == 1000

  var rng = random.new(seed)
  Morning { seed, stock: opening_stock(Day.monday.plan(), edit rng) }
}

pub fn Morning.day(self) -> Day { Day.all[@days.size] }

// This is none for a save that's damaged, or that no week could have led to. The reader itself
// refuses a stock that breaks one of its claims.
pub fn read_morning(text: Str) -> Morning? {
  claim if result is some(morning) { morning.is_sound() }

  morning = try json.try_decode<Morning>(text)
  if morning.is_possible() { morning } else { none }
}

fn Morning.is_possible(self) -> Bool {
  if @days.is_empty() { return self == Morning.first(@seed) }
  @days.size < Day.all.size and @has_possible_shop() and @adds_up() and @has_possible_best()
}

fn Morning.has_possible_shop(self) -> Bool {
  widths = @stock.piles.map(pile => pile.width)
  widths.size <= week_widths.size
    and widths == week_widths[..widths.size]
    and @quarter_turns.size == widths.size
    and @stock.count(:crated) <= crate_room
    and @stock.count(:held(:grocer)) <= 1
    and @stock.is_at_rest()
}

// Whether the receipts lead from $10 to the till, and agree with the ledger and the displays.
fn Morning.adds_up(self) -> Bool {
  claim if result { is_balanced(@till, @stock, @days) }

  proof income_is_sales_and_juice(@stock.oranges)

  // These are what the receipts have still to account for.
  var sales = takings(@stock.oranges), juice = juice_takings(@stock.oranges)
  var bought = @stock.oranges.size - Morning.first(@seed).stock.oranges.size

  var till = starting_till, rent = display_rent
  full_rent = display_rent * @stock.piles.size
  for index, day in @days {
    invariant till >= 0
      and till + sales + juice
        == 1000 + income(@stock.oranges) - @days[..index].sum(paid => 180 * paid.crates + paid.rent)

    is_in_range = 0 <= day.sales <= sales
      and 0 <= day.juice <= juice
      and 0 <= day.crates <= bought / crate_size
      and rent <= day.rent <= full_rent
      and day.rent % display_rent == 0
    if not is_in_range or day.morning != till or day.till() < 0 { return false }

    (till, rent) = (day.till(), day.rent)
    sales -= day.sales
    juice -= day.juice
    bought -= day.crates * crate_size
  }

  till == @till and rent == full_rent and sales == 0 and juice == 0 and bought == 0
}

// Whether the avalanche is one that could have happened here, which makes it safe to replay.
fn Morning.has_possible_best(self) -> Bool {
  best = @best else return @stock.count(:discarded(:fell)) == 0
  (fall, culprit) = (best.avalanche, best.avalanche.culprit)
  var pile = copy fall.teetering
  Int(best.day) < @days.size
    and 0 < fall.tick <= best.day.plan().seconds * ticks_a_second + culprit.shopper.grip
    and 0 <= culprit.bought < culprit.shopper.wants
    and @stock.piles.get(culprit.display)?.width == pile.width
    and fall.pick.orange < fall.oranges.size
    and pile.fruit.all((_, id) => id < fall.oranges.size)
    and pile.is_teetering_on(fall.pick.place)
    and pile.release(fall.pick.place) == fall.fallen
    and pile == fall.standing
    and fall.fallen.all((_, id) => @stock.oranges.get(id)?.whereabouts == some(:discarded(:fell)))
}
