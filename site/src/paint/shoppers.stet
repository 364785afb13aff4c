// A shopper's body and arms. Lengths are in orange radii.
import browser
import ../rules/stock { Orange }
import ../scene/camera { Point }
import ../scene/pose { Pose, stature }
import ./faces { paint_head }
import ./oranges { paint_orange }
import ./shapes { Pen, arc, disc, line, oval, placed, polygon, slab, stroke }

const skins = ["#f6d0b1", "#e3ac82", "#b97c52", "#84553a"]

// Each coat has a color for its body, and a darker one for its sleeves.
const coats = [
  ("#5b8fd6", "#4676b8"),
  ("#c9587e", "#ab4266"),
  ("#8f72c9", "#765aae"),
  ("#3fa9a0", "#2e8c85"),
  ("#d9c04e", "#b9a038"),
]

fn skin_of(pose: Pose) -> Str { skins[Int(pose.visit.whim) % skins.size] }

fn coat_of(pose: Pose) -> (Str, Str) {
  if pose.visit.shopper == :commuter { return ("#66708a", "#515a72") }
  coats[Int(pose.visit.whim) / 7 % coats.size]
}

// `hand` is where the reaching hand has got to.
pub fn paint_shopper(pen: Pen, pose: Pose, hand: Point, oranges: [Orange]) {
  pen.global_alpha = min(1.0, pose.presence() * 2.5)
  placed(pen, pose.feet(), 1.0, () => {
    // From here on, x points toward the display.
    pen.scale(-pose.outward(), 1)
    paint_body(pen, pose)
    placed(
      pen,
      Point { y: -stature(pose.visit.shopper) },
      1.0,
      () => paint_head(pen, pose, skin_of(pose)),
    )
  })

  paint_arm(pen, pose, pose.on_body(0.6, 2.7), hand)
  paint_hand(pen, pose, hand, (pose.target() else hand + Point { y: 1.0 }) - hand)
  if pose.visit.stage is :gripping(pick) | :bagging(pick) and pose.prize() is some(prize) {
    palm = prize + Point { x: pose.outward() * 0.3, y: 0.9 }
    paint_arm(pen, pose, pose.on_body(-0.5, 2.9), palm)
    paint_orange(pen, prize, pick.orange, oranges[pick.orange].freshness)
    oval(pen, palm.x, palm.y, 0.7, 0.42, skin_of(pose))
  }

  placed(pen, pose.basket(), 1.0, () => paint_basket(pen, pose.visit.bought))
  pen.global_alpha = 1
}

fn paint_body(pen: Pen, pose: Pose) {
  neck = 1.5 - stature(pose.visit.shopper)
  hem = if pose.visit.shopper == :child { -1.3 } else { -2.2 }
  stride = if pose.presence() < 1.0 { (pose.ticks * 1.1).sin() * 0.6 } else { 0.0 }
  oval(pen, 0.0, 0.1, 2.1, 0.6, "rgb(40 30 20 / 0.25)")
  for x in [-0.65 + stride, 0.65 - stride] {
    line(pen, [(x * 0.8, hem), (x, -0.4)], 0.7, "#3b3440")
    oval(pen, x + 0.25, -0.2, 0.72, 0.36, "#2b1d16")
  }

  pen.fill_style = coat_of(pose).0
  pen.begin_path()
  pen.round_rect(-1.75, neck, 3.5, hem - neck, [1.7, 1.7, 0.5, 0.5])
  pen.fill()
  if pose.visit.shopper == :commuter {
    polygon(pen, [(0.0, neck + 0.3), (1.3, neck + 0.5), (0.9, neck + 2.8)], "#f3efe6")
    line(pen, [(0.75, neck + 0.7), (0.95, neck + 2.9)], 0.34, "#d9482b")
  }
}

// An arm sags in the middle, and stretches as far as it has to.
fn paint_arm(pen: Pen, pose: Pose, shoulder: Point, hand: Point) {
  elbow = (shoulder + hand) * 0.5 + Point { x: pose.outward() * 0.5, y: 1.3 }
  pen.begin_path()
  pen.move_to(shoulder.x, shoulder.y)
  pen.quadratic_curve_to(elbow.x, elbow.y, hand.x, hand.y)
  stroke(pen, 0.78, coat_of(pose).1)
}

fn paint_hand(pen: Pen, pose: Pose, at: Point, toward: Point) {
  placed(pen, at, 1.0, () => {
    pen.rotate(toward.y.atan2(toward.x))
    for (thickness, color) in [(0.4, "rgb(60 30 15 / 0.7)"), (0.28, skin_of(pose))] {
      for finger in 0..4 {
        wiggle = if pose.visit.stage is :hovering(_) {
          (pose.ticks * 1.6 + F64(finger)).sin()
        } else {
          -1.0
        }

        spread = (F64(finger) - 1.5) * (0.38 + 0.05 * wiggle)
        line(
          pen,
          [(0.1, spread * 0.6), (1.05 + 0.14 * wiggle - spread.abs() * 0.3, spread)],
          thickness,
          color,
        )
      }

      disc(pen, 0.0, 0.0, 0.42 + thickness / 2.0, color)
    }
  })
}

fn paint_basket(pen: Pen, bought: Int) {
  arc(pen, Point { y: -0.3 }, 1.25, 0.16, "#8a5a2b", from: -0.25, to: 0.25)
  for orange in 0..bought { disc(pen, F64(orange) * 0.75 - 0.75, -0.4, 0.62, "#ff8410") }
  polygon(pen, [(-1.45, -0.3), (1.45, -0.3), (1.1, 1.3), (-1.1, 1.3)], "#d3a568")
  for y in [0.3, 0.8] { line(pen, [(-1.15, y), (1.15, y)], 0.08, "#8a5a2b") }
  slab(pen, -1.55, -0.45, 3.1, 0.35, "#b98848", rounding: 0.17)
}
