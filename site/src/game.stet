// The day that's being played, by itself or as part of a week.
import router
import ./records
import ./rules/days { Day }
import ./rules/fruit { ticks_a_second }
import ./rules/morning { Morning }
import ./rules/play { Play }
import ./rules/shop { Request, Shop }
import ./rules/tally { takings }
import ./rules/week { Week }
import ./saved_week
import ./scene/motion { Motion }
import ./scene/replay { Replay }
import ./scene/staged { showpiece }
import ./sound

pub type Phase = welcome | playing | paused | closed | summary

pub var phase = Phase.welcome
pub live is_trading = @phase is :playing | :paused
pub live is_closed = @phase is :closed | :summary

var play = Play.single(:monday, Shop(:monday, new_seed()))
pub live week: Week? = if @play is :week(kept) { kept } else { none }
pub live is_morning = @play is :week(kept) and kept.hour == :morning

pub live day = @play.day()
pub live shop = @play.shop()

pub var motion = Motion(@shop)
pub var is_new_record = false

// A receipt replays its day's best avalanche, and the summary its week's.
pub live highlight = if @phase == :summary { @week?.best() } else { none }
pub live best_avalanche = @highlight?.avalanche else @shop.best_avalanche

// The welcome screen plays one showpiece after another, and closing time repeats the day's best.
pub var replay: Replay? = Replay(showpiece(0))
var showpieces_shown = 0

// Why the player's last move was refused, for a few seconds afterward.
pub var complaint: Text? = none

// An address that ends in "?seed=7" brings the same fruit every time.
fn new_seed() -> Int {
  router.query("seed")?.to_int() else Random.below(1_000_000_000)
}

fn begin(take next: Play) {
  @play = next
  @motion = Motion(@shop)
  @replay = none
  @complaint = none
  @phase = :playing
}

pub fn open_shop(chosen: Day) {
  begin(:single(chosen, Shop(chosen, new_seed())))
  sound.opening()
}

// Every morning of a week begins here. This leaves the save alone.
pub fn begin_morning(morning: Morning) { begin(:week(Week(morning))) }

// Saves a new week's Monday, in place of any other week.
pub fn save_and_begin_week() {
  monday = Morning.first(new_seed())
  saved_week.start(monday)
  begin_morning(monday)
}

// Takes the save as this week's own, without writing to it.
pub fn adopt_and_begin_week(saved: Morning) {
  saved_week.adopt(saved)
  begin_morning(saved)
}

pub fn start_over() {
  if @week is some(kept) { begin_morning(kept.dawn) } else { open_shop(@day) }
}

pub fn pause() {
  if @phase == :playing { @phase = :paused }
}

pub fn resume() {
  if @phase == :paused { @phase = :playing }
}

// Nobody wants to come back from another window to a floor full of oranges.
task pause_when_away {
  loop {
    await Window.wait_for(["blur"])
    if not @is_morning { pause() }
  }
}

pub fn show_welcome() {
  @replay = Replay(showpiece(@showpieces_shown))
  @phase = :welcome
}

fn close_shop() {
  match @play {
    :single(chosen, stocked) =>
      @is_new_record = records.enter(chosen, takings(stocked.stock.oranges))
    :week(kept) => {
      @is_new_record = kept.score() is some(score) and records.enter_week(score)
      if kept.tomorrow() is some(morning) {
        saved_week.save(morning)
      } else {
        saved_week.remove_own()
      }
    }
  }

  look_back(:closed)
}

pub fn show_summary() { look_back(:summary) }

fn look_back(screen: Phase) {
  @phase = screen
  replay_best()
}

fn replay_best() {
  @replay = @best_avalanche.map(avalanche => Replay(avalanche))
}

fn replay_next_showpiece() {
  @showpieces_shown += 1
  @replay = Replay(showpiece(@showpieces_shown))
}

pub fn pass_time(seconds: F64) {
  match @phase {
    :welcome => if not run_replay(seconds) { replay_next_showpiece() }
    :playing if @is_morning => @motion.follow(@shop, seconds)
    :playing => trade(seconds)
    :paused => {}
    :closed | :summary => {
      @motion.follow(@shop, seconds)
      if not run_replay(seconds) { replay_best() }
    }
  }
}

// Returns whether there's a replay that's still running.
fn run_replay(seconds: F64) -> Bool {
  edit running = @replay else return false
  running.advance(seconds)
  not running.is_over()
}

fn trade(seconds: F64) {
  @motion.part_tick += seconds * F64(ticks_a_second)
  while @motion.part_tick >= 1.0 {
    @motion.part_tick -= 1.0
    for event in @play.advance() {
      @motion.show(event, @shop)
      sound.of_event(event)
      if event is :unpaid_delivery {
        complain("The delivery didn't come. The till can't pay for it.")
      }
    }
  }

  @motion.follow(@shop, seconds)
  if @shop.is_over() { close_shop() }
}

action complain(reason: Text) {
  restart if running

  sound.refusal()
  @complaint = reason
  await sleep(3s)
  @complaint = none
}

// Does what the player asks, or tells them why not.
pub fn ask(request: Request) {
  if @phase != :playing { return }
  made = @play.grant(request) catch refusal { return complain(refusal.reason) }
  @complaint = none

  if request == :put_back { sound.putting_back() }
  if request is :act(spot) and made is some(move) {
    sound.of_move(move, spot.place.layer)
    if move is :stack | :plug { @motion.landings[spot] = @motion.seconds }
  }
}

// The rest of these do nothing on a single day.

pub fn buy_crate() {
  if edit @play is :week(kept) {
    kept.buy_crate() catch denial { return complain(denial.reason) }
    @motion.announce_delivery(0)
    sound.of_event(:delivery(0))
    @complaint = none
  }
}

pub fn add_display() {
  if edit @play is :week(kept) {
    kept.add_display() catch denial { return complain(denial.reason) }
    @motion.quarter_turns.push(0.0)
  }
}

pub fn clear_display(display: Size) {
  if edit @play is :week(kept) {
    kept.clear(display) catch denial { return complain(denial.reason) }
    sound.of_move(:bin, 0)
  }
}

pub fn open_for_the_day() {
  if edit @play is :week(kept) {
    kept.open()
    sound.opening()
  }
}

pub fn toggle_deliveries() {
  if edit @play is :week(kept) { kept.toggle_deliveries() }
}
