// Puts the whole picture together.
import browser
import ../rules/shop { Shop }
import ../rules/stock { Spot }
import ../scene/camera { Point }
import ../scene/layout { Layout }
import ../scene/motion { Motion }
import ../scene/replay { Replay }
import ../scene/replay_layout { lay_out_replay }
import ../scene/targets { Target }
import ./crates { paint_crates }
import ./display { Tableau, paint_display }
import ./marks { paint_aim, paint_countdown, paint_remark, paint_target }
import ./oranges { paint_orange }
import ./room { paint_room }
import ./shapes { Pen, placed }

pub fn paint_shop(pen: Pen, layout: Layout, shop: Shop, motion: Motion) {
  paint_room(pen, layout)
  for display, pile in shop.stock.piles {
    poses =
      shop.visits.filter(visit => visit.display == display).map(visit => motion.pose(shop, visit))
    tableau = Tableau {
      camera: motion.camera(layout, display),
      pile,
      shoppers: poses.map(pose => (pose, motion.hand(pose))),
      seconds: motion.seconds,
      tumbles: motion.tumbles.filter(tumble => tumble.display == display),
      drops: Map.of(pile.fruit.keys(), place => (place, motion.drop_at(Spot { display, place }))),
    }

    paint_display(pen, tableau, shop.stock.oranges)
    placed(pen, tableau.camera.origin, tableau.camera.scale, () => {
      for pose in poses { paint_countdown(pen, pose, pile) }
    })
  }

  paint_crates(pen, layout, shop.stock, motion)
  for remark in motion.remarks { paint_remark(pen, remark, layout.cameras[remark.display]) }
}

pub fn paint_replay(pen: Pen, size: Point, replay: Replay) {
  layout = lay_out_replay(size, replay.avalanche.standing.width)
  tableau = Tableau {
    camera: replay.camera(layout.cameras[0]),
    pile: replay.pile(),
    seconds: replay.seconds,
    shoppers: [replay.culprit()],
    tumbles: if replay.has_fallen() { [replay.tumble] } else { [] },
  }

  paint_room(pen, layout)
  paint_display(pen, tableau, replay.avalanche.oranges)
}

pub fn paint_guides(pen: Pen, targets: [Target], aim: Target?, motion: Motion) {
  for target in targets { paint_target(pen, target, motion.seconds) }
  if aim is some(target) { paint_aim(pen, target) }
}

// An orange in the grocer's hand goes with the pointer, or waits in a corner if there's none.
pub fn paint_held(pen: Pen, layout: Layout, shop: Shop, pointer: Point?) {
  id = shop.stock.first(:held(:grocer)) else return
  scale = layout.cameras[0].scale
  resting = Point { x: layout.size.x - scale * 3.0, y: layout.size.y - scale * 3.0 }
  at = (pointer else resting) + Point { x: scale, y: scale }
  paint_orange(pen, at, id, shop.stock.oranges[id].freshness, radius: scale * 0.8)
}
