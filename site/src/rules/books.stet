// A week's money, in cents.
import ./place { Width }

pub const starting_till = 1000
pub const crate_price = 180
pub const display_rent = 400

// The tills, after Saturday's rent, that earn one, two and three stars.
pub const week_goals = [2500, 5000, 7500]

// The displays that a week can have, in the order in which they're added.
pub const week_widths: List<Width> = [5, 4, 6]

// One day's receipt, which starts from the morning's till. `crates` is how many were paid for.
pub data Account { morning: Int, sales: Int, juice: Int, crates: Int, rent: Int }

pub fn Account.cost_of_crates(self) -> Int { @crates * crate_price }

pub fn Account.till(self) -> Int { @morning + @sales + @juice - @cost_of_crates() - @rent }

pub fn stars_for_week(score: Int) -> Size { week_goals.count(goal => score >= goal) }

expect [0, 2495, 2500, 4995, 5000, 7495, 7500].map(stars_for_week) == [0, 0, 1, 1, 2, 2, 3]
