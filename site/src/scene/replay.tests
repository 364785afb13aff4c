import ../rules/helpers { full_stock, quiet_shop }
import ../rules/sight { Side }
import ../rules/visit { Shopper }
import ./camera { position_of }
import ./replay_layout { lay_out_replay }

test "a replay shows the pile before the theft, then with its hole, then as it was left" {
  var shop = quiet_shop(full_stock([5], _ => 2000))
  shop.admit(:regular, 0, :left, 0)
  while shop.best_avalanche is none { _ = shop.advance() }
  var replay = Replay(shop.best_avalanche else panic("nothing fell"))

  expect replay.pile().fruit.size == 55 and replay.culprit().0.visit.stage is :hovering(_)
  replay.advance(2.0)
  expect replay.pile().fruit.size == 54 and not replay.has_fallen()
  replay.advance(1.0)
  expect replay.pile() == shop.stock.piles[0]
  expect replay.tumble.balls.size == shop.stock.count(:discarded(:fell))
  for _ in 0..70 { replay.advance(0.1) }
  expect replay.is_over()
}

test "however its display was turned, a replay has the theft and the fall on the culprit's side" {
  (side, turns) = (each(Side.all), each(0..4))
  var shop = quiet_shop(full_stock([3, 5], _ => 2000))
  for _ in 0..turns { shop.turn(1, :left) }
  shop.admit(:commuter, 1, side, 0)
  while shop.best_avalanche is none { _ = shop.advance() }

  // A later turn doesn't alter what was recorded.
  shop.turn(1, :left)
  replay = Replay(shop.best_avalanche else panic("nothing fell"))
  camera = replay.camera(Camera { origin: Point {}, scale: 1.0 })
  hole = camera.in_room(position_of(replay.avalanche.pick.place, 5))
  expect hole.z > 0.1 and hole.x * (if side == :left { -1.0 } else { 1.0 }) > 0.1

  // The fruit tumbles from just where it was drawn.
  drawn = replay.avalanche.fallen.keys().map(place => camera.in_room(position_of(place, 5)))
  expect replay.tumble.balls.map(ball => ball.at) == drawn and replay.tumble.display == 1
}

test "in a picture of any shape, the whole of the replay's shopper is inside it" {
  (width, shopper, side) = (each(4, 5, 6), each(Shopper.all), each(Side.all))
  var shop = quiet_shop(full_stock([width], _ => 2000))
  shop.admit(shopper, 0, side, 0)
  while shop.best_avalanche is none { _ = shop.advance() }
  var replay = Replay(shop.best_avalanche else panic("nothing fell"))
  while not replay.is_over() {
    // These are the corners of what's painted, from a granny's hairpin to a commuter's hat.
    (pose, hand) = replay.culprit()
    corners = [pose.on_body(-2.3, -2.8), pose.feet() + Point { y: 0.7 }, hand, pose.basket()]
    for (x, y) in [
      (320.0, 204.0), (390.0, 280.0), (267.0, 375.0), (500.0, 640.0), (2100.0, 900.0),
    ] {
      camera = lay_out_replay(Point { x, y }, width).cameras[0]
      for at in corners.map(corner => camera.on_screen(corner)) {
        expect 0.0 < at.x < x and 0.0 < at.y < y
      }
    }

    replay.advance(0.25)
  }
}
