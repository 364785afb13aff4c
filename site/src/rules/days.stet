// The six days of the week's trade.
import ./place { Width }
import ./visit { Shopper }

pub table Day | title: Str  | forecast: Str {
  monday      | "Monday"    | "One pyramid, and patient regulars."
  tuesday     | "Tuesday"   | "A taller pile, with something old at its heart."
  wednesday   | "Wednesday" | "Two displays, and school is out."
  thursday    | "Thursday"  | "A heat wave. Mold spreads twice as fast."
  friday      | "Friday"    | "Commuters, who barely hover at all."
  saturday    | "Saturday"  | "Market day. Three displays, and the whole town."
}

// What's still true of a day in a week, whose displays and fruit are the player's own.
pub table outlook(day: Day) -> Str {
  :monday    => "Patient regulars."
  :tuesday   => "Regulars, and the first commuters."
  :wednesday => "School is out."
  :thursday  => "A heat wave. Mold spreads twice as fast."
  :friday    => "Commuters, who barely hover at all."
  :saturday  => "Market day, and the whole town."
}

pub data Plan {
  widths: List<Width>,
  seconds: Int,
  // Who comes in. Each entry is as likely as any other.
  crowd: List<Shopper>,
  // How much interest a display has to gather to draw one shopper.
  reluctance: Int,
  seconds_between_crates: Int,
  // How many oranges on each display start out nearly moldy, deep inside.
  old_oranges: Int,
  // How many times faster than usual mold spreads.
  heat: u8 = 1,
  // The takings, in cents, that earn one, two and three stars.
  goals: [Int; 3],
}

pub fn Day.plan(self) -> Plan {
  match self {
    :monday => Plan {
      widths: [5],
      seconds: 75,
      crowd: [:regular, :regular, :granny],
      reluctance: 800,
      seconds_between_crates: 22,
      old_oranges: 0,
      goals: [600, 1000, 1300],
    }
    :tuesday => Plan {
      widths: [6],
      seconds: 90,
      crowd: [:regular, :regular, :granny, :commuter],
      reluctance: 800,
      seconds_between_crates: 18,
      old_oranges: 1,
      goals: [800, 1400, 1800],
    }
    :wednesday => Plan {
      widths: [4, 5],
      seconds: 90,
      crowd: [:regular, :granny, :child, :child],
      reluctance: 700,
      seconds_between_crates: 16,
      old_oranges: 0,
      goals: [1000, 1800, 2500],
    }
    :thursday => Plan {
      widths: [5, 5],
      seconds: 90,
      crowd: [:regular, :regular, :granny, :child],
      reluctance: 1000,
      seconds_between_crates: 13,
      old_oranges: 1,
      heat: 2,
      goals: [700, 1400, 2100],
    }
    :friday => Plan {
      widths: [6, 5],
      seconds: 100,
      crowd: [:commuter, :commuter, :commuter, :regular],
      reluctance: 700,
      seconds_between_crates: 13,
      old_oranges: 1,
      goals: [1000, 2000, 2800],
    }
    :saturday => Plan {
      widths: [4, 6, 5],
      seconds: 120,
      crowd: [:regular, :granny, :commuter, :child],
      reluctance: 850,
      seconds_between_crates: 11,
      old_oranges: 1,
      goals: [1500, 2800, 4000],
    }
  }
}

pub fn Day.stars_for(self, cents: Int) -> Size { @plan().goals.count(goal => cents >= goal) }

pub fn Day.next(self) -> Day? { Day.all.get(Int(self) + 1) }
