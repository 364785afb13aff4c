// What a pile stands on: a barrel and a turntable. Lengths are in orange radii.
import browser
import math { pi, tau }
import ../rules/place { Width }
import ../scene/camera { Camera, Position, position_of, table_height, table_radius, tilt, upright }
import ./shapes { Pen, disc, line, oval, slab, stroke }

pub fn paint_table(pen: Pen, camera: Camera, width: Width) {
  radius = table_radius(width)
  paint_barrel(pen, radius * 0.68)
  oval(pen, 0.0, 0.65, radius, radius * tilt, "#7a4a26")
  slab(pen, -radius, 0.0, 2.0 * radius, 0.65, "#7a4a26")
  oval(pen, 0.0, 0.0, radius, radius * tilt, "#d6a566")
  oval(pen, 0.0, 0.0, radius - 0.5, (radius - 0.5) * tilt, "#2f6b3c")

  // The studs on the rim go round with the pile.
  for stud in 0..20 {
    angle = F64(stud) * tau / 20.0
    at = camera.flatten(Position { x: angle.cos(), z: angle.sin() } * (radius - 0.25))
    disc(pen, at.x, at.y, 0.1, "#7a4a26")
  }
}

fn paint_barrel(pen: Pen, radius: F64) {
  floor = table_height * upright
  oval(pen, 0.0, floor + 0.3, radius * 1.45, radius * 1.3 * tilt, "rgb(40 30 20 / 0.22)")
  oval(pen, 0.0, floor, radius, radius * tilt, "#96602f")
  slab(pen, -radius, 0.0, 2.0 * radius, floor, "#96602f")
  for stave in 1..10 {
    angle = F64(stave) * pi / 10.0
    x = radius * angle.cos()
    line(pen, [(x, 0.0), (x, floor + radius * tilt * angle.sin() - 0.05)], 0.07, "#6b4120")
  }

  pen.begin_path()
  pen.ellipse(0, floor - 0.7, radius - 0.16, radius * tilt, 0, 0, pi)
  stroke(pen, 0.35, "#453931")
  oval(pen, 0.0, 1.2, radius, radius * 1.45 * tilt, "rgb(40 20 5 / 0.3)")
}
