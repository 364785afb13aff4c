import ../rules/helpers { at, full_stock, hover_over, quiet_shop }
import ./camera { position_of }
import ./layout { lay_out }

test "each display is drawn at its own turn, with its own shopper's hand over their orange" {
  // The second display is turned so that its east face looks left.
  wanted = [at(0, 2, 1), at(0, 1, 4, display: 1)]
  var shop = quiet_shop(full_stock([3, 5], spot => if wanted.has(spot) { 2000 } else { 900 }))
  var motion = Motion(shop)
  shop.turn(1, :left)
  for spot in wanted { hover_over(edit shop, spot) }
  motion.follow(shop, 10.0)

  layout = lay_out(Point { x: 900.0, y: 500.0 }, [3, 5])
  for display, spot in wanted {
    camera = motion.camera(layout, display)
    expect camera.quarter_turns == [0.0, 1.0][display]

    pose = motion.pose(shop, shop.visits[display])
    expect pose.target() == camera.flatten(position_of(spot.place, [3, 5][display]))
    expect (motion.hand(pose) - pose.reach()).length() < 0.001
  }
}
