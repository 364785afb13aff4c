// Puts the whole picture together.
import browser
import ../rules/shop { Shop }
import ../scene/layout { Layout }
import ../scene/motion { Motion }
import ./shoppers { paint_shopper }
import ../rules/grocer { move_at }
import ../scene/targets { Target }
import ./marks { paint_aim, paint_countdown, paint_target }
import ./crates { paint_crates }
import ./room { paint_room }
import ./shapes { Pen, placed }
import ./stand { paint_pile, paint_table }

pub fn paint_shop(pen: Pen, layout: Layout, shop: Shop, motion: Motion) {
  paint_room(pen, layout)
  for display, pile in shop.stock.piles {
    camera = motion.camera(layout, display)
    placed(pen, camera.origin, camera.scale, () => {
      paint_table(pen, camera, pile.width)
      paint_pile(pen, camera, pile, shop.stock.oranges)
      for visit in shop.visits.filter(visit => visit.display == display) {
        pose = motion.pose(shop, visit)
        paint_shopper(pen, pose, motion.hand(pose), shop.stock.oranges)
        paint_countdown(pen, pose)
      }
    })
  }

  paint_crates(pen, layout, shop.stock)
}

pub fn paint_guides(pen: Pen, targets: [Target], aim: Target?, shop: Shop, motion: Motion) {
  for target in targets { paint_target(pen, target, motion.seconds) }
  if aim is some(target) {
    paint_aim(pen, target, move_at(shop.stock, target.spot).label catch _ { "" })
  }
}
