// The day that's being played.
import router
import ./rules/days { Day }
import ./rules/fruit { ticks_a_second }
import ./rules/shop { Shop }
import ./scene/motion { Motion }

pub var day = Day.monday
pub var shop = Shop(:monday, new_seed())
pub var motion = Motion(@shop)

// An address that ends in "?seed=7" brings the same fruit every time.
fn new_seed() -> Int {
  router.query("seed")?.to_int() else Random.below(1_000_000_000)
}

pub fn pass_time(seconds: F64) {
  @motion.part_tick += seconds * F64(ticks_a_second)
  while @motion.part_tick >= 1.0 {
    @motion.part_tick -= 1.0
    _ = @shop.advance()
  }

  @motion.follow(@shop, seconds)
}
