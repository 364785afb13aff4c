// The crates and the spare wedges, on the floor at the front of the shop.
import browser
import ../rules/stock { Orange, Stock }
import ../rules/supply { crate_size }
import ../scene/camera { Point }
import ../scene/crates {
  crate_count, crate_height, crate_spacing, crate_width, crates_corner, crates_scale, wedges_start,
}
import ../scene/layout { Layout }
import ../scene/motion { Motion }
import ./oranges { paint_orange, paint_wedge }
import ./shapes { Pen, cream, ink, oval, placed, slab, words }

// Lengths are in orange radii, from a crate's bottom left corner. Its size is in scene/crates.stet,
// and the figures here only place what's drawn within that.
const middle = crate_width / 2.0
const post_width = 0.9

pub fn paint_crates(pen: Pen, layout: Layout, stock: Stock, motion: Motion) {
  scale = crates_scale(layout.size)
  corner = crates_corner(layout.size)
  crated = stock.oranges.filter(orange => orange.whereabouts == :crated).reversed()
  placed(pen, corner, scale, () => {
    for crate in 0..crate_count {
      contents =
        crated[min(crate * crate_size, crated.size)..min((crate + 1) * crate_size, crated.size)]
      placed(pen, Point { x: F64(crate) * crate_spacing }, 1.0, () => paint_crate(pen, contents))
    }

    if motion.delivery is some((at, news)) { paint_delivery(pen, motion.seconds - at, news) }

    for wedge in 0..stock.wedges_left() {
      placed(
        pen,
        Point { x: wedges_start + 1.5 + F64(wedge) * 2.6, y: -1.4 },
        1.5,
        () => paint_wedge(pen, Point {}, true),
      )
    }
  })
}

fn paint_delivery(pen: Pen, seconds: F64, news: Str) {
  if seconds >= 2.0 { return }
  pen.global_alpha = min(1.0, (2.0 - seconds) * 2.0)
  over_middle_crate = Point { x: crate_spacing + middle, y: -3.0 - seconds.sqrt() * 2.5 }
  words(pen, news, over_middle_crate, 2.4, cream, outline: ink)
  pen.global_alpha = 1
}

fn paint_crate(pen: Pen, oranges: [Orange]) {
  oval(pen, middle, 0.0, middle + 0.8, 0.6, "rgb(40 30 20 / 0.25)")
  slab(
    pen,
    0.2,
    0.1 - crate_height,
    crate_width - 0.4,
    crate_height - 0.3,
    "#6b4523",
    rounding: 0.3,
  )

  // The back row is painted first, and is the first to be used.
  for index, orange in reverse oranges {
    at = Point { x: 1.5 + F64(index % 6) * 2.0, y: if index < 6 { -3.2 } else { -crate_height } }
    paint_orange(pen, at, index, orange.freshness)
  }

  slab(pen, 0.0, -2.7, crate_width, 1.25, "#ddb277", rounding: 0.15)
  slab(pen, 0.0, -1.3, crate_width, 1.25, "#d3a568", rounding: 0.15)
  for x in [0.0, crate_width - post_width] {
    slab(pen, x, -crate_height, post_width, crate_height, "#b98848", rounding: 0.15)
  }

  slab(pen, middle - 3.4, -2.3, 6.8, 1.8, "#1b4742", rounding: 0.3)
  words(pen, "ORANGES", Point { x: middle, y: -1.35 }, 1.1, "#ffd27d")
}
