// How fresh an orange is, and what that makes it worth.

pub const ticks_a_second = 10

// The ticks that an orange would last on display, away from mold. At 0 it's moldy.
pub type Freshness = Int where 0 <= it <= 3000

// From here down, an orange shows a spot of the mold that's coming.
pub const spotted = 60

pub table Grade | cents: Int {
  moldy         | 0
  tired         | 25
  good          | 40
  prime         | 60
}

pub table grade_of(freshness: Freshness) -> Grade {
  0          => :moldy
  1..=499    => :tired
  500..=1199 => :good
  else       => :prime
}
