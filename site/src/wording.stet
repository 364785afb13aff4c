// How figures are put into words.
import ./rules/fruit { ticks_a_second }

pub fn dollars(cents: Int) -> Text { "${cents / 100}.{(cents % 100).zero_pad(2)}" }

// This rounds up, so that a countdown shows 0:00 only when the time has really gone.
pub fn countdown(ticks: Int) -> Text {
  seconds = max(ticks, 0).ceil_div(ticks_a_second)
  "{seconds / 60}:{(seconds % 60).zero_pad(2)}"
}

expect dollars(0) == "$0.00" and dollars(1205) == "$12.05"
expect [750, 591, 590, 1, 0, -7].map(countdown) == ["1:15", "1:00", "0:59", "0:01", "0:00", "0:00"]
