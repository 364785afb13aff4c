// The rules move in jumps. This is what the picture keeps in order to move smoothly between them.
import ../rules/shop { Shop }
import ../rules/sight { Side }
import ../rules/visit { Visit }
import ./camera { Camera, Point }
import ./layout { Layout }
import ./pose { Pose }

pub data Motion {
  seconds: F64 = 0.0,
  // How much of the shop's next tick has passed, from 0 to 1.
  part_tick: F64 = 0.0,
  quarter_turns: List<F64>,
  hands: Map<(Size, Side), Point> = Map(),
}

pub fn Motion.new(shop: Shop) -> Motion { Motion { quarter_turns: shop.displays.map(_ => 0.0) } }

// A display's camera, turned as far as the display has turned by now.
pub fn Motion.camera(self, layout: Layout, display: Size) -> Camera {
  Camera { ..layout.cameras[display], quarter_turns: @quarter_turns[display] }
}

pub fn Motion.pose(self, shop: Shop, visit: Visit) -> Pose {
  Pose {
    visit,
    ticks: F64(visit.elapsed) + @part_tick,
    camera: Camera { origin: Point {}, scale: 1.0, quarter_turns: @quarter_turns[visit.display] },
    width: shop.plan.widths[visit.display],
  }
}

pub fn Motion.hand(self, pose: Pose) -> Point {
  @hands.get((pose.visit.display, pose.visit.side)) else pose.reach()
}

// Eases the turntables and the hands toward where the rules have them.
pub fn Motion.follow(edit self, shop: Shop, seconds: F64) {
  @seconds += seconds
  share = 1.0 - (-seconds * 14.0).exp()
  for index, display in shop.displays {
    @quarter_turns[index] += (F64(display.quarter_turns) - @quarter_turns[index]) * share
  }

  @hands = Map.of(shop.visits, visit => {
    pose = @pose(shop, visit)
    hand = if visit.stage == :arriving { pose.reach() } else { @hand(pose) }
    ((visit.display, visit.side), hand + (pose.reach() - hand) * share)
  })
}
