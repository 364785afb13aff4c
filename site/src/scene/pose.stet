// Where a shopper's body and hands are. Points are in orange radii from their display's origin.
import ../rules/place { Width }
import ../rules/visit { Shopper, Visit, bagging_ticks, snatching_ticks, walking_ticks }
import ./camera { Camera, Point, position_of, table_height, table_radius, upright }

// From the floor to the middle of the head.
pub table stature(shopper: Shopper) -> F64 {
  :regular  => 11.6
  :granny   => 10.0
  :commuter => 12.4
  :child    => 7.0
}

// A visit at one moment. `ticks` is the time since its stage began, with the fraction.
pub data Pose { visit: Visit, ticks: F64, camera: Camera, width: Width }

// The direction from the display to the shopper, along x.
pub fn Pose.outward(self) -> F64 {
  if @visit.side == :left { -1.0 } else { 1.0 }
}

fn Pose.progress(self, length: Int) -> F64 { (@ticks / F64(length)).clamp(0.0, 1.0) }

// This is 0 out in the aisle, and 1 at the display.
pub fn Pose.presence(self) -> F64 {
  match @visit.stage {
    :arriving => @progress(walking_ticks)
    :leaving(_) => 1.0 - @progress(walking_ticks).powi(2)
    :gone => 0.0
    else => 1.0
  }
}

pub fn Pose.feet(self) -> Point {
  away = 1.0 - @presence()
  bounce = if away > 0.0 { (@ticks * 1.1).sin().abs() * 0.45 } else { 0.0 }
  Point {
    x: @outward() * (table_radius(@width) + 1.6 + away * 1.5),
    y: table_height * upright + 1.0 + away * 3.0 - bounce,
  }
}

// A point on the body, this far toward the display and this far below the middle of the head.
pub fn Pose.on_body(self, forward: F64, down: F64) -> Point {
  @feet() + Point { x: -@outward() * forward, y: down - stature(@visit.shopper) }
}

pub fn Pose.basket(self) -> Point { @on_body(-0.5, stature(@visit.shopper) - 3.0) }

// The place that the shopper is reaching for, or has their fingers in.
pub fn Pose.target(self) -> Point? {
  match @visit.stage {
    :hovering(pick) | :gripping(pick) => @camera.flatten(position_of(pick.place, @width))
    else => none
  }
}

// Where the reaching hand wants to be. It closes in as the warning runs out.
pub fn Pose.reach(self) -> Point {
  target = @target() else return @on_body(1.3, 5.2)
  if @visit.stage is :gripping(_) { return target + Point { x: @outward() * 0.55, y: 0.1 } }
  distance = 1.0 - 0.45 * @progress(@visit.shopper.warning)
  target + Point { x: @outward() * 2.4, y: -1.5 + (@ticks * 0.8).sin() * 0.25 } * distance
}

// The other hand holds the stolen orange up to admire it, and then drops it in the basket.
pub fn Pose.prize(self) -> Point? {
  admired = @on_body(2.9, 1.6)
  match @visit.stage {
    :gripping(_) => between(try @target(), admired, @progress(snatching_ticks))
    :bagging(_) => between(admired, @basket() - Point { y: 0.9 }, @progress(bagging_ticks))
    else => none
  }
}

fn between(from: Point, to: Point, progress: F64) -> Point {
  from + (to - from) * (progress * progress * (3.0 - 2.0 * progress))
}
