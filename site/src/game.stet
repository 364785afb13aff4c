// The day that's being played.
import router
import ./records
import ./rules/days { Day }
import ./rules/fruit { ticks_a_second }
import ./rules/shop { Shop }
import ./rules/sight { Side }
import ./rules/stock { Spot }
import ./rules/tally { takings }
import ./scene/motion { Motion }
import ./scene/replay { Replay }
import ./scene/staged { showpiece }
import ./sound

pub type Phase = welcome | playing | paused | closed

pub var phase = Phase.welcome
pub live is_trading = @phase is :playing | :paused

pub var day = Day.monday
pub var shop = Shop(:monday, new_seed())
pub var motion = Motion(@shop)
pub var is_new_record = false

// The welcome screen plays one showpiece after another, and closing time repeats the day's best.
pub var replay: Replay? = Replay(showpiece(0))
var showpieces_shown = 0

// Why the player's last move was refused, for a few seconds afterward.
pub var complaint: Text? = none

// An address that ends in "?seed=7" brings the same fruit every time.
fn new_seed() -> Int {
  router.query("seed")?.to_int() else Random.below(1_000_000_000)
}

pub fn open_shop(chosen: Day) {
  @day = chosen
  @shop = Shop(chosen, new_seed())
  @motion = Motion(@shop)
  @replay = none
  @complaint = none
  @phase = :playing
  sound.opening()
}

pub fn pause() {
  if @phase == :playing { @phase = :paused }
}

pub fn resume() {
  if @phase == :paused { @phase = :playing }
}

// Nobody wants to come back from another window to a floor full of oranges.
task pause_when_away {
  loop {
    await Window.wait_for(["blur"])
    pause()
  }
}

pub fn show_week() {
  @replay = Replay(showpiece(@showpieces_shown))
  @phase = :welcome
}

fn close_shop() {
  @is_new_record = records.enter(@day, takings(@shop.stock.oranges))
  @replay = @shop.best_avalanche.map(avalanche => Replay(avalanche))
  @phase = :closed
}

pub fn pass_time(seconds: F64) {
  match @phase {
    :welcome => run_replay(seconds)
    :playing => trade(seconds)
    :paused => {}
    :closed => {
      @motion.follow(@shop, seconds)
      run_replay(seconds)
    }
  }
}

fn run_replay(seconds: F64) {
  if edit @replay is some(replay) {
    replay.advance(seconds)
    if not replay.is_over() { return }
  }

  if @phase == :welcome { @showpieces_shown += 1 }
  next = if @phase == :welcome { some(showpiece(@showpieces_shown)) } else { @shop.best_avalanche }
  @replay = next.map(avalanche => Replay(avalanche))
}

fn trade(seconds: F64) {
  @motion.part_tick += seconds * F64(ticks_a_second)
  while @motion.part_tick >= 1.0 {
    @motion.part_tick -= 1.0
    for event in @shop.advance() {
      @motion.show(event, @shop)
      sound.of_event(event)
    }
  }

  @motion.follow(@shop, seconds)
  if @shop.is_over() { close_shop() }
}

action complain(reason: Text) {
  restart if running

  sound.refusal()
  @complaint = reason
  await sleep(3s)
  @complaint = none
}

pub fn act_on(spot: Spot) {
  if @phase != :playing { return }
  move = @shop.act(spot) catch refusal { return complain(refusal.reason) }
  sound.of_move(move, spot.place.layer)
  if move is :stack | :plug { @motion.landings[spot] = @motion.seconds }
  @complaint = none
}

pub fn turn_display(display: Size, toward: Side) {
  if @phase != :playing { return }
  @shop.turn(display, toward) catch refusal { return complain(refusal.reason) }
  @complaint = none
}
