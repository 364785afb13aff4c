// Puts the whole picture together.
import browser
import ../rules/shop { Shop }
import ../scene/layout { Layout }
import ./crates { paint_crates }
import ./room { paint_room }
import ./shapes { Pen, placed }
import ./stand { paint_pile, paint_table }

pub fn paint_shop(pen: Pen, layout: Layout, shop: Shop) {
  paint_room(pen, layout)
  for display, camera in layout.cameras {
    pile = shop.stock.piles[display]
    placed(pen, camera.origin, camera.scale, () => {
      paint_table(pen, camera, pile.width)
      paint_pile(pen, camera, pile, shop.stock.oranges)
    })
  }

  paint_crates(pen, layout, shop.stock)
}
