// The shop itself: its wall, shelves, lamplight, floor and awning. Lengths are in pixels.
import browser
import ../scene/camera { Point }
import ../scene/extent { awning_height }
import ../scene/layout { Layout }
import ./shapes { Pen, cream, disc, oval, placed, polygon, scatter, slab }

const jar_colors: List<Text> = ["#6f8f5a", "#8f5f55", "#a3925a", "#4f8480", "#6f6a8a"]

pub fn paint_room(pen: Pen, layout: Layout) {
  paint_wall(pen, layout)
  paint_floor(pen, layout)
  for camera in layout.cameras { paint_lamplight(pen, camera.origin, camera.scale * 13.0) }
  paint_awning(pen, layout.size)
}

fn paint_wall(pen: Pen, layout: Layout) {
  (width, horizon) = (layout.size.x, layout.horizon())
  unit = max(layout.size.y / 26.0, 12.0)
  slab(pen, 0.0, 0.0, width, horizon, "#1b4742")
  for board in 0..(width / unit / 2.0).ceil().to_int_clamped(0, 200) {
    slab(pen, F64(board) * unit * 2.0, 0.0, 2.0, horizon, "#173d39")
  }

  for shelf in 0..4 {
    y = horizon - unit * (3.4 + 4.0 * F64(shelf))
    if y < awning_height(layout.size) + unit * 2.2 { break }
    placed(pen, Point { y }, unit, () => paint_shelf(pen, width / unit, shelf))
  }

  slab(pen, 0.0, horizon - unit * 0.7, width, unit * 0.7, "#12302d")
}

fn paint_shelf(pen: Pen, length: F64, shelf: Int) {
  pen.global_alpha = 0.55
  for jar in 0..(length / 1.7).ceil().to_int_clamped(0, 200) {
    // Jars come in threes, as they would be stocked.
    kind = shelf * 100 + jar / 3 + 1
    if scatter(kind * 31 + jar) < 0.2 { continue }
    (x, height) = (F64(jar) * 1.7 + 0.3, 1.3 + scatter(kind) * 1.1)
    slab(pen, x, -height, 1.25, height, jar_colors[kind * 3 % jar_colors.size], rounding: 0.28)
    slab(pen, x + 0.2, -height - 0.25, 0.85, 0.3, "#9aa58c", rounding: 0.08)
    slab(pen, x + 0.2, -height * 0.62, 0.85, 0.55, "#b9bd9f", rounding: 0.08)
  }

  pen.global_alpha = 1
  slab(pen, 0.0, 0.0, length, 0.35, "#5a4a30")
  slab(pen, 0.0, 0.35, length, 0.3, "rgb(0 0 0 / 0.18)")
}

// The tiles grow toward the front, and their edges run back to a point above the horizon.
fn paint_floor(pen: Pen, layout: Layout) {
  horizon = layout.horizon()
  (middle, depth) = (layout.size.x / 2.0, layout.size.y - horizon)
  slab(pen, 0.0, horizon, layout.size.x, depth, "#e9dcbc")
  tile = max(layout.size.y / 9.0, 40.0)
  columns = (middle / tile).ceil().to_int_clamped(0, 60)

  var y = horizon, spread = 1.0, row = 0
  while y < layout.size.y {
    (next_y, next_spread) = (y + tile * 0.4 * spread, spread * 1.06)
    for column in -columns..columns {
      if (row + column).floor_mod(2) == 0 { continue }
      (left, right) = (F64(column) * tile, F64(column + 1) * tile)
      back = [(middle + left * spread, y), (middle + right * spread, y)]
      front = [(middle + right * next_spread, next_y), (middle + left * next_spread, next_y)]
      polygon(pen, [back[0], back[1], front[0], front[1]], "#cfc9a5")
    }

    (y, spread) = (next_y, next_spread)
    row += 1
  }

  shade = pen.create_linear_gradient(0, horizon, 0, horizon + tile * 1.6)
  shade.add_color_stop(0, "rgb(18 48 45 / 0.45)")
  shade.add_color_stop(1, "rgb(18 48 45 / 0)")
  pen.fill_style = shade
  pen.fill_rect(0, horizon, layout.size.x, tile * 1.6)
}

fn paint_lamplight(pen: Pen, over: Point, reach: F64) {
  y = over.y - reach * 0.2
  glow = pen.create_radial_gradient(over.x, y, 0, over.x, y, reach)
  glow.add_color_stop(0, "rgb(255 225 150 / 0.34)")
  glow.add_color_stop(1, "rgb(255 225 150 / 0)")
  pen.fill_style = glow
  pen.fill_rect(over.x - reach, y - reach, 2.0 * reach, 2.0 * reach)
}

fn paint_awning(pen: Pen, size: Point) {
  height = awning_height(size)
  stripe = height * 1.3
  for index in 0..(size.x / stripe).ceil().to_int_clamped(0, 200) {
    x = F64(index) * stripe
    color = if index % 2 == 0 { "#d9482b" } else { cream }
    oval(pen, x + stripe / 2.0, height * 0.68, stripe / 2.0, height * 0.48, "rgb(0 0 0 / 0.22)")
    oval(pen, x + stripe / 2.0, height * 0.52, stripe / 2.0, height * 0.48, color)
    slab(pen, x, 0.0, stripe, height * 0.52, color)
  }
}
