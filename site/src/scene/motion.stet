// The rules move in jumps. This is what the picture keeps in order to move smoothly between them.
import ../rules/shop { Event, Shop }
import ../rules/sight { Side }
import ../rules/stock { Spot }
import ../rules/visit { Visit }
import ./camera { Camera, Point }
import ./layout { Layout }
import ./pose { Pose }
import ./tumble { Tumble, lifetime }

pub type Tone = cheerful | gloomy | loud

// Words that float up from a point near a display, and fade.
pub data Remark { text: Text, tone: Tone, display: Size, at: Point, seconds: F64 = 0.0 }

pub const remark_seconds = 1.4
const landing_seconds = 0.14

pub data Motion {
  seconds: F64 = 0.0,
  // How much of the shop's next tick has passed, from 0 to 1.
  part_tick: F64 = 0.0,
  quarter_turns: List<F64>,
  hands: Map<(Size, Side), Point> = Map(),
  tumbles: List<Tumble> = [],
  remarks: List<Remark> = [],
  // When the last crate was due, and what became of it.
  delivery: (F64, Text)? = none,
  // When an orange was last put in each spot.
  landings: Map<Spot, F64> = Map(),
}

pub fn Motion.new(shop: Shop) -> Motion {
  Motion { quarter_turns: shop.displays.map(display => F64(display.quarter_turns)) }
}

// A display's camera, turned as far as the display has turned by now.
pub fn Motion.camera(self, layout: Layout, display: Size) -> Camera {
  Camera { ..layout.cameras[display], quarter_turns: @quarter_turns[display] }
}

pub fn Motion.pose(self, shop: Shop, visit: Visit) -> Pose {
  Pose {
    visit,
    ticks: F64(visit.elapsed) + @part_tick,
    camera: Camera { origin: Point {}, scale: 1.0, quarter_turns: @quarter_turns[visit.display] },
    width: shop.plan.widths[visit.display],
  }
}

pub fn Motion.hand(self, pose: Pose) -> Point {
  @hands.get((pose.visit.display, pose.visit.side)) else pose.reach()
}

// How far an orange that has just been stacked still has to drop, from 1 to 0.
pub fn Motion.drop_at(self, spot: Spot) -> F64 {
  since = @seconds - (@landings.get(spot) else return 0.0)
  max(0.0, 1.0 - (since / landing_seconds).powi(2))
}

pub fn Motion.show(edit self, event: Event, shop: Shop) {
  match event {
    :delivery(thrown_out) => @announce_delivery(thrown_out)
    :unpaid_delivery => @delivery = (@seconds, "No money, so no crate!")
    :sale(visit, grade) => @remark_on(@pose(shop, visit), "+{grade.cents}¢", :cheerful)
    :disgust(visit) => @remark_on(@pose(shop, visit), "Ugh, mold!", :gloomy)
    :collapse(avalanche) => {
      @tumbles.push(Tumble(avalanche))
      display = avalanche.culprit.display
      at = Point { y: -1.3 * F64(avalanche.standing.width) }
      @remarks.push(Remark { text: "{avalanche.fallen.size} down!", tone: :loud, display, at })
    }
    else => {}
  }
}

pub fn Motion.announce_delivery(edit self, thrown_out: Int) {
  news = if thrown_out > 0 { "No room! {thrown_out} thrown out" } else { "A fresh crate!" }
  @delivery = (@seconds, news)
}

fn Motion.remark_on(edit self, pose: Pose, text: Str, tone: Tone) {
  @remarks.push(Remark { text, tone, display: pose.visit.display, at: pose.on_body(2.2, -1.6) })
}

// Eases the turntables and the hands toward where the rules have them.
pub fn Motion.follow(edit self, shop: Shop, seconds: F64) {
  @seconds += seconds
  for edit tumble in @tumbles { tumble.advance(seconds) }
  @tumbles.retain(tumble => tumble.seconds < lifetime)
  for edit remark in @remarks { remark.seconds += seconds }
  @remarks.retain(remark => remark.seconds < remark_seconds)

  share = 1.0 - (-seconds * 14.0).exp()
  for index, display in shop.displays {
    @quarter_turns[index] += (F64(display.quarter_turns) - @quarter_turns[index]) * share
  }

  @hands = Map.of(shop.visits, visit => {
    pose = @pose(shop, visit)
    hand = if visit.stage == :arriving { pose.reach() } else { @hand(pose) }
    ((visit.display, visit.side), hand + (pose.reach() - hand) * share)
  })
}
