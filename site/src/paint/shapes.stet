// The few shapes that everything else is painted from.
import browser
import math { tau }
import ../scene/camera { Point }

pub type Pen = CanvasRenderingContext2D

pub const cream = "#fff6e0"
pub const ink = "#2b1d16"

// Runs `paint` with the origin moved to `at`, and with lengths multiplied by `scale`.
pub fn placed(pen: Pen, at: Point, scale: F64, paint: fn()) {
  pen.save()
  pen.translate(at.x, at.y)
  pen.scale(scale, scale)
  paint()
  pen.restore()
}

pub fn oval(pen: Pen, x: F64, y: F64, across: F64, down: F64, color: Str, angle: F64 = 0.0) {
  pen.fill_style = color
  pen.begin_path()
  pen.ellipse(x, y, across, down, angle, 0, tau)
  pen.fill()
}

pub fn disc(pen: Pen, x: F64, y: F64, radius: F64, color: Str) {
  oval(pen, x, y, radius, radius, color)
}

pub fn slab(pen: Pen, x: F64, y: F64, width: F64, height: F64, color: Str, rounding: F64 = 0.0) {
  pen.fill_style = color
  pen.begin_path()
  pen.round_rect(x, y, width, height, [rounding])
  pen.fill()
}

pub fn polygon(pen: Pen, corners: [(F64, F64)], color: Str) {
  pen.fill_style = color
  pen.begin_path()
  for (x, y) in corners { pen.line_to(x, y) }
  pen.fill()
}

pub fn stroke(pen: Pen, thickness: F64, color: Str) {
  pen.line_width = thickness
  pen.line_cap = :round
  pen.line_join = :round
  pen.stroke_style = color
  pen.stroke()
}

pub fn line(pen: Pen, points: [(F64, F64)], thickness: F64, color: Str) {
  pen.begin_path()
  for (x, y) in points { pen.line_to(x, y) }
  stroke(pen, thickness, color)
}

// Part of a circle. `from` and `to` are fractions of the way round, clockwise from the top.
pub fn arc(
  pen: Pen,
  at: Point,
  radius: F64,
  thickness: F64,
  color: Str,
  from: F64 = 0.0,
  to: F64 = 1.0,
) {
  pen.begin_path()
  pen.arc(at.x, at.y, radius, (from - 0.25) * tau, (to - 0.25) * tau)
  stroke(pen, thickness, color)
}

// Text is set at a fixed size and then scaled, since browsers round tiny fonts up.
const font_size = 32.0
const font = "bold {font_size}px Georgia, 'Liberation Serif', serif"
const outline_width = 8.0

// The room that `words` takes, with an outline.
pub fn measure_words(pen: Pen, text: Str, size: F64) -> Point {
  pen.font = font
  letters = Point { x: pen.measure_text(text).width, y: font_size }
  (letters + Point { x: outline_width, y: outline_width }) * (size / font_size)
}

// Centered text.
pub fn words(pen: Pen, text: Str, at: Point, size: F64, color: Str, outline: Str? = none) {
  placed(pen, at, size / font_size, () => {
    pen.font = font
    pen.text_align = :center
    pen.text_baseline = :middle
    if outline is some(edge) {
      pen.line_width = outline_width
      pen.line_join = :round
      pen.stroke_style = edge
      pen.stroke_text(text, 0, 0)
    }

    pen.fill_style = color
    pen.fill_text(text, 0, 0)
  })
}

// A number from 0 to 1 that looks random, but is the same at every frame.
pub fn scatter(seed: Int) -> F64 { ((F64(seed) * 12.9898).sin() * 43758.5453).floor_mod(1.0) }
