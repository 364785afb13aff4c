// An orange of each grade, and the wedge that can stand in for one.
import browser
import math { tau }
import ../rules/fruit { Freshness, Grade, grade_of, spotted }
import ../scene/camera { Point }
import ./shapes { Pen, arc, disc, line, oval, placed, polygon, scatter, stroke }

// A peel's colors, in the light, in the middle and in the shade.
table peel(grade: Grade) -> (Str, Str, Str) {
  :prime => ("#ffc15a", "#ff8410", "#c94605")
  :good  => ("#ffd27d", "#f5a02e", "#b9620f")
  :tired => ("#d9b574", "#b98240", "#74481f")
  :moldy => ("#cfe0cb", "#7ba393", "#3c5f58")
}

// `id` gives each orange its own marks, and `roll` turns them as it tumbles.
pub fn paint_orange(
  pen: Pen,
  at: Point,
  id: Int,
  freshness: Freshness,
  radius: F64 = 1.0,
  roll: F64 = 0.0,
) {
  grade = grade_of(freshness)
  placed(pen, at, radius, () => {
    paint_peel(pen, grade)
    pen.rotate(roll + (scatter(id) - 0.5) * 1.9)
    if freshness <= spotted { paint_mold(pen, id, 1.0 - F64(freshness) / F64(spotted)) }
    if grade == :tired { paint_wrinkles(pen) }
    disc(pen, 0.0, -0.56, 0.085, "#5d5a1c")
    if grade == :prime { oval(pen, 0.27, -0.66, 0.3, 0.13, "#3f9440", angle: -0.35) }
  })
}

fn paint_peel(pen: Pen, grade: Grade) {
  (light, middle, shade) = peel(grade)
  shading = pen.create_radial_gradient(-0.35, -0.42, 0.05, -0.12, -0.16, 1.2)
  shading.add_color_stop(0, light)
  shading.add_color_stop(0.5, middle)
  shading.add_color_stop(1, shade)
  pen.fill_style = shading
  pen.begin_path()
  pen.arc(0, 0, 1, 0, tau)
  pen.fill()
  stroke(pen, 0.05, "rgb(70 25 0 / 0.55)")
  if grade is :prime | :good {
    oval(pen, -0.45, -0.38, 0.2, 0.11, "rgb(255 250 230 / 0.6)", angle: -0.9)
  }
}

fn paint_wrinkles(pen: Pen) {
  arc(pen, Point {}, 0.42, 0.05, "rgb(80 45 15 / 0.45)", from: 0.25, to: 0.45)
  arc(pen, Point {}, 0.66, 0.05, "rgb(80 45 15 / 0.45)", from: 0.4, to: 0.62)
}

fn paint_mold(pen: Pen, id: Int, growth: F64) {
  for patch in 0..3 {
    (x, y) = (scatter(id * 7 + patch) - 0.5, scatter(id * 13 + patch) * 0.8 - 0.4)
    disc(pen, x, y, 0.17 + 0.2 * growth, "#eef5ea")
    disc(pen, x, y, 0.11 + 0.15 * growth, "#4e8676")
  }
}

// In an empty place a wedge stands at its full height, and under an orange only its end shows.
pub fn paint_wedge(pen: Pen, at: Point, is_alone: Bool) {
  placed(
    pen,
    at + Point { y: if is_alone { 0.0 } else { 0.42 } },
    if is_alone { 1.0 } else { 0.6 },
    () => {
      polygon(pen, [(-0.75, 0.8), (0.75, 0.8), (0.3, -0.95), (-0.3, -0.95)], "#f0d9a4")
      polygon(pen, [(0.35, 0.8), (0.75, 0.8), (0.3, -0.95), (0.12, -0.95)], "#c9a468")
      line(
        pen,
        [(-0.75, 0.8), (0.75, 0.8), (0.3, -0.95), (-0.3, -0.95), (-0.75, 0.8)],
        0.1,
        "#5b3a1c",
      )
    },
  )
}
