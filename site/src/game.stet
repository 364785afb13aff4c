// The day that's being played.
import router
import ./rules/days { Day }
import ./rules/fruit { ticks_a_second }
import ./rules/shop { Shop }

pub var day = Day.monday
pub var shop = Shop(:monday, new_seed())

// How much of the next tick has passed, from 0 to 1.
pub var part_tick = 0.0

// An address that ends in "?seed=7" brings the same fruit every time.
fn new_seed() -> Int {
  router.query("seed")?.to_int() else Random.below(1_000_000_000)
}

pub fn pass_time(seconds: F64) {
  @part_tick += seconds * F64(ticks_a_second)
  while @part_tick >= 1.0 {
    @part_tick -= 1.0
    _ = @shop.advance()
  }
}
