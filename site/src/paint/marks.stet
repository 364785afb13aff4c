// The marks that tell the player where to act, and how long they have.
import browser
import ../rules/pile { Pile }
import ../scene/area { Area }
import ../scene/camera { Camera, Point }
import ../scene/label { place_label }
import ../scene/motion { Remark, Tone, remark_seconds }
import ../scene/pose { Pose }
import ../scene/targets { Target }
import ./shapes { Pen, arc, cream, disc, ink, line, measure_words, placed, words }

const alarm = "#ff3b30"
const caution = "#ffe14d"
const label_size = 18.0

pub fn paint_target(pen: Pen, target: Target, seconds: F64) {
  if target.kind is :fruit | :wanted { return }
  placed(pen, target.at, target.scale * (1.0 + 0.05 * (seconds * 5.0).sin()), () => {
    match target.kind {
      :hole => paint_badge(pen, 0.55, alarm, "white")
      :mold => {
        pen.rotate(0.785)
        paint_badge(pen, 0.4, "#1d4a40", "#c9f5d9")
      }
      else => paint_badge(pen, 0.42, cream, "#1b4742")
    }
  })
}

// A disc with a plus sign on it.
fn paint_badge(pen: Pen, radius: F64, color: Str, sign: Str) {
  disc(pen, 0.0, 0.04, radius + 0.08, "rgb(40 15 0 / 0.55)")
  disc(pen, 0.0, 0.0, radius, color)
  arm = radius * 0.52
  line(pen, [(-arm, 0.0), (arm, 0.0)], radius * 0.28, sign)
  line(pen, [(0.0, -arm), (0.0, arm)], radius * 0.28, sign)
}

// A ring that runs out: yellow until the theft, and then red until the fingers let go.
pub fn paint_countdown(pen: Pen, pose: Pose, pile: Pile) {
  at = pose.target() else return
  if pose.visit.stage is :gripping(pick) and not pile.is_teetering_on(pick.place) { return }
  shopper = pose.visit.shopper
  (length, color) = if pose.visit.stage is :hovering(_) {
    (shopper.warning, caution)
  } else {
    (shopper.grip, alarm)
  }

  arc(pen, at, 1.08, 0.36, "rgb(40 15 0 / 0.7)")
  arc(pen, at, 1.08, 0.22, color, from: min(pose.ticks / F64(length), 0.999))
}

// Rings the target that's being aimed at.
pub fn paint_aim(pen: Pen, target: Target) {
  if target.kind is :hollow | :wedged_hole {
    disc(pen, target.at.x, target.at.y, target.scale, "rgb(255 225 170 / 0.45)")
  }

  arc(pen, target.at, target.scale * 1.02, 3.0, "white")
}

// Says what a click would do at the aim.
pub fn paint_label(pen: Pen, label: Str, aim: Point, radius: F64, picture: Point, plates: [Area]) {
  at = place_label(aim, radius, measure_words(pen, label, label_size), picture, plates)
  words(pen, label, at, label_size, "white", outline: ink)
}

// A remark's color, and its size in orange radii.
table style_of(tone: Tone) -> (Str, F64) {
  :cheerful => ("#ffd24d", 1.2)
  :gloomy   => ("#b9e39a", 1.0)
  :loud     => ("#fff6e0", 1.9)
}

pub fn paint_remark(pen: Pen, remark: Remark, camera: Camera) {
  (color, size) = style_of(remark.tone)
  age = remark.seconds / remark_seconds
  pen.global_alpha = min(1.0, (1.0 - age) * 3.0)
  at = camera.on_screen(remark.at - Point { y: age.sqrt() * 1.4 })
  words(pen, remark.text, at, size * max(camera.scale, 16.0), color, outline: ink)
  pen.global_alpha = 1
}
