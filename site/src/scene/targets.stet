// The spots that the player can reach, and which of them a pointer is aiming at.
import ../rules/place { places }
import ../rules/shop { Shop }
import ../rules/sight { Side }
import ../rules/stock { Spot }
import ./camera { Point, position_of }
import ./crates { is_on_crates }
import ./layout { Layout }
import ./motion { Motion }
import ./plates { fingertip_radius }

// The most pressing kinds come first. Each draws the pointer from as far off as its `pull`, in
// orange radii, so that a hurried click near a hole plugs it.
pub table Kind | pull: F64 {
  hole         | 2.2
  wanted       | 1.4
  mold         | 1.3
  wedged_hole  | 1.4
  hollow       | 1.5
  fruit        | 1.05
}

// The size of a target's middle, in orange radii. That takes in the nearest pixel on a small phone,
// and is less than the distance between any two places in the picture.
const middle_radius = 0.15

// `at` is in pixels, and `scale` is the size of an orange's radius there.
pub data Target { spot: Spot, kind: Kind, at: Point, scale: F64 }

// This part changes only when the shop does, and so needn't be worked out for each frame.
pub fn reachable(shop: Shop) -> List<(Spot, Kind)> {
  var found = List<(Spot, Kind)>()
  for display, width in shop.plan.widths {
    for place in places(width) {
      spot = Spot { display, place }
      if shop.can_reach(spot) { found.push((spot, kind_of(shop, spot))) }
    }
  }

  found
}

fn kind_of(shop: Shop, spot: Spot) -> Kind {
  pile = shop.stock.piles[spot.display]
  orange = shop.stock.orange_at(spot) else {
    if pile.is_teetering_on(spot.place) { return :hole }
    return if pile.braces.get(spot.place) == some(:wedge) { :wedged_hole } else { :hollow }
  }

  if orange.is_spoiled() { return :mold }

  // A hovering hand is nothing pressing if its orange is wedged, or holds up nothing.
  is_wanted = shop.visits.any(visit => visit.stage is :hovering(pick) and visit.spot(pick) == spot)
  is_threat = is_wanted and pile.load_on(spot.place) > 0 and not pile.braces.has(spot.place)
  if is_threat { :wanted } else { :fruit }
}

// Where a spot is drawn at this moment.
pub fn center_of(spot: Spot, shop: Shop, motion: Motion, layout: Layout) -> Point {
  camera = motion.camera(layout, spot.display)
  camera.on_screen(camera.flatten(position_of(spot.place, shop.plan.widths[spot.display])))
}

pub fn locate(spots: [(Spot, Kind)], shop: Shop, motion: Motion, layout: Layout) -> List<Target> {
  spots.map(((spot, kind)) => {
    at = center_of(spot, shop, motion, layout)
    Target { spot, kind, at, scale: layout.cameras[spot.display].scale }
  })
}

// How far off a point is, in orange radii.
fn Target.distance(self, point: Point) -> F64 { (point - @at).length() / @scale }

// Within 1, the point is near enough to count.
fn Target.miss(self, point: Point) -> F64 { @distance(point) / @kind.pull }

// What shows through a hole mustn't take the clicks that are meant to plug it. A wedged hole can
// wait, so whatever has a mark of its own there keeps its pull.
table gives_way(behind: Kind, in_front: Kind) -> Bool {
  :hole  | _            => false
  _      | :hole        => true
  :fruit | :wedged_hole => true
  _      | _            => false
}

fn Target.gives_way_to(self, other: Target) -> Bool {
  gives_way(@kind, other.kind)
    and @spot.place.layer < other.spot.place.layer
    and other.distance(@at) < 1.0
}

// The target whose middle a point is on, or else the one that draws it most strongly.
pub fn target_near(targets: [Target], point: Point) -> Target? {
  nearest = try targets.min_by(target => target.distance(point))
  if nearest.distance(point) <= middle_radius { return nearest }

  near = targets.filter(target => target.miss(point) <= 1.0)
  drawing = near.filter(target => not near.any(other => target.gives_way_to(other)))
  drawing.min_by(target => (target.miss(point), Int(target.kind)))
}

pub type Click = spot(Spot) | crates | arrow(display: Size, toward: Side)

// What a click at a point goes to. The crates get only those that no spot draws, and the arrows get
// only a tap that would otherwise be lost.
pub fn click_at(targets: [Target], layout: Layout, point: Point, by_touch: Bool = false) -> Click? {
  if target_near(targets, point) is some(target) { return :spot(target.spot) }
  if is_on_crates(layout.size, point) { return :crates }
  if by_touch { arrow_near(layout, point) } else { none }
}

// The nearer arrow of the nearest plate, if a fingertip at this point touches that plate.
fn arrow_near(layout: Layout, point: Point) -> Click? {
  plates = layout.plates()
  nearest = try plates.min_by(plate => plate.distance(point))
  if nearest.distance(point) > fingertip_radius { return none }
  :arrow(try plates.find(nearest), if point.x < nearest.center.x { :left } else { :right })
}

// The next target from `from` in a direction of length 1. One that's straight ahead is preferred.
pub fn target_toward(targets: [Target], from: Point, direction: Point) -> Target? {
  ahead = targets.filter(target => (target.at - from).dot(direction) > middle_radius * target.scale)
  aside = Point { x: direction.y, y: direction.x }
  ahead.min_by(
    target => (target.at - from).dot(direction) + 2.0 * (target.at - from).dot(aside).abs()
  )
}

// The most pressing target, or if `current` is already one of those, the one after it.
pub fn most_pressing(targets: [Target], current: Spot?) -> Target? {
  kind = (try targets.min_by(target => Int(target.kind))).kind
  pressing = targets.filter(target => target.kind == kind)
  next = pressing.find_where(target => target.spot == current).map(index => index + 1) else 0
  pressing[next % pressing.size]
}
