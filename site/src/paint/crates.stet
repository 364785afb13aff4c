// The crates and the spare wedges, on the floor at the front of the shop.
import browser
import ../rules/stock { Orange, Stock }
import ../rules/supply { crate_size }
import ../scene/camera { Point }
import ../scene/layout { Layout, crate_spacing, crates_corner, crates_scale }
import ../scene/motion { Motion }
import ./oranges { paint_orange, paint_wedge }
import ./shapes { Pen, cream, ink, oval, placed, slab, words }

pub fn paint_crates(pen: Pen, layout: Layout, stock: Stock, motion: Motion) {
  scale = crates_scale(layout.size)
  corner = crates_corner(layout.size)
  crated = stock.oranges.filter(orange => orange.whereabouts == :crated).reversed()
  placed(pen, corner, scale, () => {
    for crate in 0..3 {
      contents =
        crated[min(crate * crate_size, crated.size)..min((crate + 1) * crate_size, crated.size)]
      placed(pen, Point { x: F64(crate) * crate_spacing }, 1.0, () => paint_crate(pen, contents))
    }

    if motion.delivery is some((at, news)) { paint_delivery(pen, motion.seconds - at, news) }

    for wedge in 0..stock.wedges_left() {
      placed(
        pen,
        Point { x: 45.0 + F64(wedge) * 2.6, y: -1.4 },
        1.5,
        () => paint_wedge(pen, Point {}, true),
      )
    }
  })
}

fn paint_delivery(pen: Pen, seconds: F64, news: Str) {
  if seconds >= 2.0 { return }
  pen.global_alpha = min(1.0, (2.0 - seconds) * 2.0)
  words(pen, news, Point { x: 21.0, y: -3.0 - seconds.sqrt() * 2.5 }, 2.4, cream, outline: ink)
  pen.global_alpha = 1
}

fn paint_crate(pen: Pen, oranges: [Orange]) {
  oval(pen, 6.5, 0.0, 7.3, 0.6, "rgb(40 30 20 / 0.25)")
  slab(pen, 0.2, -4.4, 12.6, 4.2, "#6b4523", rounding: 0.3)

  // The back row is painted first, and is the first to be used.
  for index, orange in reverse oranges {
    at = Point { x: 1.5 + F64(index % 6) * 2.0, y: if index < 6 { -3.2 } else { -4.5 } }
    paint_orange(pen, at, index, orange.freshness)
  }

  slab(pen, 0.0, -2.7, 13.0, 1.25, "#ddb277", rounding: 0.15)
  slab(pen, 0.0, -1.3, 13.0, 1.25, "#d3a568", rounding: 0.15)
  for x in [0.0, 12.1] { slab(pen, x, -4.5, 0.9, 4.5, "#b98848", rounding: 0.15) }
  slab(pen, 3.1, -2.3, 6.8, 1.8, "#1b4742", rounding: 0.3)
  words(pen, "ORANGES", Point { x: 6.5, y: -1.35 }, 1.1, "#ffd27d")
}
