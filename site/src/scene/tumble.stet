// How fallen oranges bounce to the floor. This is only for show: the rules have already said which
// ones fall. It has no chance in it and takes fixed steps, so a replay shows the same bounces.
import ../rules/fruit { Freshness }
import ../rules/pile { OrangeId }
import ../rules/shop { Avalanche }
import ./camera { Camera, Point, Position, position_of, table_height, table_radius }

const step = 1.0 / 120.0
const gravity = 46.0
const springiness = 0.45
const floor = 1.0 - table_height
const back_wall = -8.0

// After this many seconds, the fallen fruit has been swept away.
pub const lifetime = 4.5

// Positions here don't turn with the display, so z always points at the viewer. A ball stays where
// it is for `delay` seconds, while the layers under it give way.
pub data Ball {
  id: OrangeId,
  freshness: Freshness,
  at: Position,
  velocity: Position,
  delay: F64,
  roll: F64 = 0.0,
}

pub data Tumble {
  display: Size,
  balls: List<Ball>,
  standing: List<Position>,
  table_radius: F64,
  seconds: F64 = 0.0,
  steps: Int = 0,
}

pub fn Tumble.new(avalanche: Avalanche) -> Tumble {
  width = avalanche.standing.width
  camera = Camera { origin: Point {}, scale: 1.0, quarter_turns: F64(avalanche.quarter_turns) }
  gap = camera.in_room(position_of(avalanche.pick.place, width))
  balls = avalanche.fallen.map((place, id) => {
    at = camera.in_room(position_of(place, width))
    swerve = Position { x: F64(id * 7 % 5 - 2), y: F64(id % 3), z: F64(id * 3 % 5 - 2) }
    velocity = outward(gap) * 3.5 + swerve * 0.8
    delay = F64(place.layer - avalanche.pick.place.layer - 1) * 0.11
    Ball { id, freshness: avalanche.oranges[id].freshness, at, velocity, delay }
  })

  standing = avalanche.standing.fruit.map((place, _) => camera.in_room(position_of(place, width)))
  Tumble { display: avalanche.culprit.display, balls, standing, table_radius: table_radius(width) }
}

// The level direction away from the display's axis.
fn outward(at: Position) -> Position {
  distance = at.x.hypot(at.z)
  if distance < 0.01 { Position { z: 1.0 } } else { Position { x: at.x, z: at.z } / distance }
}

pub fn Tumble.opacity(self) -> F64 { ((lifetime - @seconds) * 2.0).clamp(0.0, 1.0) }

pub fn Tumble.advance(edit self, seconds: F64) {
  @seconds += seconds
  while F64(@steps + 1) * step <= @seconds {
    @steps += 1
    for index in 0..@balls.size {
      if F64(@steps) * step >= @balls[index].delay { @balls[index] = @moved(index) }
    }
  }
}

fn Tumble.moved(self, index: Size) -> Ball {
  var ball = @balls[index]
  ball.velocity.y -= gravity * step
  ball.at += ball.velocity * step
  ball.roll += ball.velocity.x * step
  for center in @standing { ball.bounce_off(center, 1.0) }
  for other, neighbor in @balls {
    if other != index { ball.bounce_off(neighbor.at, 0.5) }
  }

  ball.meet_table(@table_radius, F64(@steps) * step)
  ball.meet_floor()
  ball
}

// `share` is how much of the collision this ball takes, which is half if the other can move too.
fn Ball.bounce_off(edit self, center: Position, share: F64) {
  away = @at - center
  squared = away.dot(away)
  if squared >= 4.0 or squared < 0.0001 { return }
  distance = squared.sqrt()
  normal = away / distance
  @at += normal * ((2.0 - distance) * share)
  approach = min(@velocity.dot(normal), 0.0)
  @velocity -= normal * (approach * (1.0 + springiness) * share)
}

fn Ball.meet_table(edit self, radius: F64, seconds: F64) {
  if @at.x.hypot(@at.z) > radius or @at.y < 0.0 { return }

  // A fallen orange mustn't settle in a hollow, where it would look stacked, so a slow one hops.
  // The hops grow, to get it out of a crater.
  @velocity += outward(@at) * ((5.0 + 6.0 * seconds) * step)
  if @velocity.length() < 1.2 + 0.7 * seconds {
    @velocity += outward(@at) * 4.0 + Position { y: 5.0 + 8.0 * seconds }
  }

  if @at.y < 1.0 {
    @at.y = 1.0
    @velocity.y = @velocity.y.abs() * springiness
  }
}

// Below the table a ball soon slows, which keeps it in the picture.
fn Ball.meet_floor(edit self) {
  if @at.y >= 0.0 { return }
  @velocity -= Position { x: @velocity.x, z: @velocity.z } * (2.4 * step)
  if @at.z < back_wall { @velocity.z = @velocity.z.abs() }
  if @at.y < floor {
    @at.y = floor
    @velocity.y = @velocity.y.abs() * springiness
  }
}
