// A week's money, in cents.
import ./place { Width }

pub const starting_till = 1000
pub const crate_price = 180
pub const display_rent = 400

// The displays that a week can have, in the order in which they're added.
pub const week_widths: List<Width> = [5, 4, 6]

// One day's receipt, which starts from the morning's till. `crates` is how many were paid for.
pub data Account { morning: Int, sales: Int, juice: Int, crates: Int, rent: Int }

pub fn Account.cost_of_crates(self) -> Int { @crates * crate_price }

pub fn Account.till(self) -> Int { @morning + @sales + @juice - @cost_of_crates() - @rent }
