// A shopper's head, which is centered on the origin and looks along x.
import browser
import ../rules/visit { Shopper }
import ../scene/camera { Point }
import ../scene/pose { Pose }
import ./shapes { Pen, arc, disc, ink, line, oval, polygon, slab }

const hair_colors = ["#3a2a22", "#8a4a22", "#1f1a1c", "#c99a4a", "#6a4030"]

pub fn paint_head(pen: Pen, pose: Pose, skin: Str) {
  shopper = pose.visit.shopper
  hair = if shopper == :granny { "#dcdce4" } else { hair_colors[Int(pose.visit.whim) / 3 % 5] }
  disc(pen, -0.3, -0.2, 1.85, hair)
  oval(
    pen,
    0.15,
    0.15,
    1.65,
    1.7,
    if pose.visit.stage == :leaving(:disgusted) { "#a9c98a" } else { skin },
  )
  oval(pen, -0.25, -1.25, 1.45, 0.68, hair, angle: -0.25)
  disc(pen, -0.25, 0.75, 0.36, "rgb(230 90 80 / 0.3)")
  oval(pen, 0.95, 0.42, 0.27, 0.21, "rgb(120 50 20 / 0.3)")
  paint_eyes(pen, pose)
  paint_mouth(pen, pose)
  paint_headwear(pen, shopper, hair)
}

// The eyes follow what the shopper wants, and close in bliss once it's theirs.
fn paint_eyes(pen: Pen, pose: Pose) {
  look = (pose.prize() else pose.target() else Point {}) - pose.on_body(0.0, 0.0)
  glance = Point { x: look.x.abs(), y: look.y } * (0.17 / max(look.length(), 0.1))
  for x in [0.35, 1.25] {
    if pose.visit.stage is :bagging(_) | :leaving(:pleased) {
      arc(pen, Point { x, y: 0.0 }, 0.27, 0.12, ink, from: -0.2, to: 0.2)
    } else {
      oval(pen, x, -0.15, 0.36, 0.42, "white")
      disc(pen, x + glance.x, glance.y - 0.15, 0.18, ink)
    }

    if pose.visit.shopper == :granny { arc(pen, Point { x, y: -0.13 }, 0.48, 0.08, "#7a3d5a") }
  }
}

fn paint_mouth(pen: Pen, pose: Pose) {
  match pose.visit.stage {
    :hovering(_) => oval(pen, 0.8, 1.1, 0.2, 0.26, "#6b2420")
    :leaving(:disgusted | :let_down) =>
      arc(pen, Point { x: 0.75, y: 1.5 }, 0.5, 0.13, ink, from: -0.13, to: 0.13)
    else => arc(pen, Point { x: 0.75, y: 0.65 }, 0.55, 0.13, ink, from: 0.37, to: 0.63)
  }
}

fn paint_headwear(pen: Pen, shopper: Shopper, hair: Str) {
  match shopper {
    :regular => {}
    :granny => {
      disc(pen, -1.2, -1.9, 0.85, hair)
      line(pen, [(-2.2, -1.5), (-0.3, -2.7)], 0.12, "#7a3d5a")
    }
    :commuter => {
      slab(pen, -1.45, -2.75, 2.8, 1.8, "#26262e", rounding: 0.9)
      slab(pen, -1.45, -1.6, 2.8, 0.35, "#d9482b")
      slab(pen, -2.1, -1.3, 4.2, 0.38, "#26262e", rounding: 0.19)
    }
    :child => {
      polygon(pen, [(-1.8, -1.0), (-1.2, -2.1), (-0.1, -2.5), (1.0, -2.1), (1.5, -1.0)], "#d9482b")
      slab(pen, -1.95, -1.25, 3.65, 0.55, "#fff6e0", rounding: 0.27)
      disc(pen, -0.1, -2.7, 0.45, "#fff6e0")
    }
  }
}
