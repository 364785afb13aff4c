// A morning of the week as it begins, which is all that's kept overnight.
import random
import ./books { Account, starting_till }
import ./days { Day }
import ./shop { Avalanche }
import ./stock { Stock }
import ./supply { opening_stock }

pub type Turn = Int where 0 <= it < 4

pub data Highlight { day: Day, avalanche: Avalanche }

pub data Morning {
  seed: Int,
  // The receipts of the days before.
  days: List<Account> = [],
  till: Int = starting_till,
  stock: Stock,
  quarter_turns: List<Turn> = [0],
  takes_deliveries: Bool = true,
  is_aging: Bool = false,
  best: Highlight? = none,
}

// Monday's morning, which has the fruit of a single Monday with this seed.
pub fn Morning.first(seed: Int) -> Morning {
  var rng = random.new(seed)
  Morning { seed, stock: opening_stock(Day.monday.plan(), edit rng) }
}

pub fn Morning.day(self) -> Day { Day.all[@days.size] }
