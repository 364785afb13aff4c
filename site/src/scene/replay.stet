// An avalanche, shown over and over: the hovering hand, the teetering, and the fall in slow motion.
import ../rules/pile { Pile }
import ../rules/shop { Avalanche }
import ../rules/visit { Stage, Visit }
import ./camera { Camera, Point }
import ./pose { Pose }
import ./tumble { Tumble, lifetime }

const theft_at = 1.3
const fall_at = 2.5
const slow_motion = 0.45

pub data Replay { avalanche: Avalanche, tumble: Tumble, seconds: F64 = 0.0 }

pub fn Replay.new(avalanche: Avalanche) -> Replay {
  Replay { avalanche, tumble: Tumble(avalanche) }
}

pub fn Replay.has_fallen(self) -> Bool { @seconds >= fall_at }
pub fn Replay.is_over(self) -> Bool { @tumble.seconds >= lifetime }

// The slow motion ends once the fruit has had time to leave the table.
pub fn Replay.advance(edit self, seconds: F64) {
  if @has_fallen() {
    @tumble.advance(seconds * if @tumble.seconds < 1.3 { slow_motion } else { 1.0 })
  }

  @seconds += seconds
}

pub fn Replay.pile(self) -> Pile {
  if @has_fallen() { return @avalanche.standing }
  var pile = @avalanche.teetering
  pick = @avalanche.pick
  if @seconds < theft_at and pile.is_hollow(pick.place) { pile.stack(pick.place, pick.orange) }
  pile
}

pub fn Replay.camera(self, fixed: Camera) -> Camera {
  Camera { ..fixed, quarter_turns: F64(@avalanche.quarter_turns) }
}

// The culprit, and where their reaching hand is. After the fall, they go on admiring their orange.
pub fn Replay.culprit(self) -> (Pose, Point) {
  pick = @avalanche.pick
  shopper = @avalanche.culprit.shopper
  hovering = @pose(:hovering(pick), F64(shopper.warning) * min(@seconds / theft_at, 1.0))
  if @seconds < theft_at { return (hovering, hovering.reach()) }

  gripping = @pose(:gripping(pick), (@seconds - theft_at) * 10.0)
  if not @has_fallen() { return (gripping, gripping.reach()) }

  admiring = @pose(:bagging(pick), 0.0)
  withdrawn = min((@seconds - fall_at) * 3.0, 1.0)
  (admiring, gripping.reach() + (admiring.reach() - gripping.reach()) * withdrawn)
}

fn Replay.pose(self, stage: Stage, ticks: F64) -> Pose {
  camera = @camera(Camera { origin: Point {}, scale: 1.0 })
  Pose {
    visit: Visit { ..@avalanche.culprit, stage },
    ticks,
    camera,
    width: @avalanche.standing.width,
  }
}
