import ../rules/books { week_widths }
import ../rules/days { Day }
import ../rules/fruit { spotted }
import ../rules/helpers { at, await_theft, full_stock, hover_over, quiet_shop, ragged_stock, rob }
import ../rules/pile { Pile }
import ../rules/place { Place }
import ../rules/sight { Side, face_toward, is_in_view, shows_middle }
import ../rules/stock { Stock }
import ./camera { Camera, Position }
import ./crates { crate_spacing, crates_corner, crates_scale }
import ./layout { lay_out }

// The targets once every display has come to rest.
fn targets_of(shop: Shop, size: Point = Point { x: 900.0, y: 500.0 }) -> List<Target> {
  motion = Motion { quarter_turns: shop.displays.map(display => F64(display.quarter_turns)) }
  locate(reachable(shop), shop, motion, lay_out(size, shop.plan.widths))
}

fn target_at(targets: [Target], spot: Spot) -> Target {
  targets.first_where(target => target.spot == spot) else panic("the spot is out of reach")
}

// The model asks the camera, as the painter does, which oranges go on top of a place's middle.
fn shows_in_picture(pile: Pile, quarter_turns: Int, place: Place) -> Bool {
  camera = Camera { origin: Point {}, scale: 1.0, quarter_turns: F64(quarter_turns) }
  middle = camera.in_room(position_of(place, pile.width))
  not pile.fruit.any((other, _) => {
    center = camera.in_room(position_of(other, pile.width))
    center.depth() > middle.depth() and (center.flat() - middle.flat()).length() < 1.0
  })
}

test "one orange, held up by wedges anywhere, hides just the middles that it's drawn over" {
  alone = each(places(6))
  var pile = copy full_stock([6], _ => 900).piles[0]
  for place in places(6).filter(place => place != alone) {
    pile.wedge(place)
    _ = pile.pull(place)
  }

  for turns in 0..4 {
    expect places(6).filter(place => shows_middle(pile, turns, place))
      == places(6).filter(place => shows_in_picture(pile, turns, place))
  }
}

test "what's in reach is what shows in the picture or on a front face, in any pile at any turn" {
  var shop = quiet_shop(ragged_stock(each(0..60)))
  pile = copy shop.stock.piles[0]
  shop.turn(0, :right)
  for turns in -1..=2 {
    showing = places(pile.width).filter(place => {
      (pile.fruit.has(place) or pile.is_hollow(place))
        and (shows_in_picture(pile, turns, place)
          or Side.all.any(side => is_in_view(pile, face_toward(side, turns), place)))
    })

    expect reachable(shop).map(((spot, _)) => spot.place) == showing
    shop.turn(0, :left)
  }
}

test "a click on the pixel at an orange's middle goes to it whenever that shows, on any screen" {
  var shop = quiet_shop(ragged_stock(each(0..60)))
  shop.admit(:regular, 0, :left, 0)
  while shop.stock.count(:held(:shopper)) == 0 { _ = shop.advance() }
  pile = shop.stock.piles[0]
  for (x, y) in [(1280.0, 590.0), (320.0, 140.0)] {
    targets = targets_of(shop, size: Point { x, y })
    layout = lay_out(Point { x, y }, shop.plan.widths)
    for place in pile.fruit.keys().filter(place => shows_in_picture(pile, 0, place)) {
      spot = Spot { display: 0, place }
      middle = center_of(spot, shop, Motion(shop), layout)
      expect target_near(targets, Point { x: middle.x.round(), y: middle.y.round() })?.spot == spot
    }
  }
}

test "a click on the middle of any target picks that one, all through a day" {
  var shop = Shop(:saturday, each(1..=3))
  while shop.is_open() {
    for _ in 0..100 { _ = shop.advance() }
    targets = targets_of(shop)
    for target in targets { expect target_near(targets, target.at)?.spot == target.spot }
    expect target_near(targets, Point { x: 450.0, y: 5.0 }) is none
  }
}

test "Monday opens with nine hollows" {
  expect targets_of(Shop(:monday, 1)).count(target => target.kind == :hollow) == 9
}

test "a click just outside a hole still goes to it" {
  var shop = quiet_shop(full_stock([5], spot => if spot == at(1, 3, 1) { 2000 } else { 900 }))
  rob(edit shop, at(1, 3, 1))
  targets = targets_of(shop)
  hole = targets.first_where(target => target.kind == :hole) else panic("there's no hole")
  for (x, y) in [(1.0, 0.0), (-1.0, 0.0), (0.0, 1.0), (0.0, -1.0)] {
    expect target_near(targets, hole.at + Point { x, y } * hole.scale)?.spot == at(1, 3, 1)
  }
}

test "a click anywhere in a hole plugs it, unless it's on the middle of the orange behind" {
  (hole, behind) = (at(1, 3, 1), at(0, 3, 1))
  (is_wedged, freshness) = each((false, 900), (false, spotted), (true, 900))
  var shop = quiet_shop(full_stock([5], spot => if spot == hole {
    2000
  } else if spot == behind {
    freshness
  } else {
    900
  }))

  if is_wedged { expect shop.act(hole) == :wedge }
  rob(edit shop, hole)
  targets = targets_of(shop)
  (gap, orange) = (target_at(targets, hole), target_at(targets, behind))
  expect target_near(targets, orange.at)?.spot == behind
  for x in -8..=8 {
    for y in -8..=8 {
      point = gap.at + Point { x: F64(x), y: F64(y) } * (gap.scale / 10.0)
      if gap.distance(point) <= 0.85 and orange.distance(point) > 0.15 {
        expect target_near(targets, point)?.spot == hole
      }
    }
  }
}

test "mold that shows through a wedged hole takes a click on its mark, as any other would" {
  (hole, behind) = (at(1, 3, 1), at(0, 3, 1))
  var shop =
    quiet_shop(full_stock([5], spot => if spot == hole or spot == behind { 0 } else { 900 }))
  expect shop.act(hole) == :bin
  targets = targets_of(shop)
  mold = target_at(targets, behind)
  for (x, y) in [(0.35, 0.0), (-0.35, 0.0), (0.0, 0.35), (0.0, -0.35)] {
    expect target_near(targets, mold.at + Point { x, y } * mold.scale)?.spot == behind
  }
}

fn count_found_by_arrows(targets: [Target]) -> Size {
  directions = [Point { x: 1.0 }, Point { x: -1.0 }, Point { y: 1.0 }, Point { y: -1.0 }]
  var found = Set.of([targets[0].spot]), waiting: List<Point> = [targets[0].at]
  while waiting.pop() is some(from) {
    for next in directions.filter_map(direction => target_toward(targets, from, direction)) {
      if not found.has(next.spot) { waiting.push(next.at) }
      found.add(next.spot)
    }
  }

  found.size
}

test "the arrow keys can get to every target" {
  targets = targets_of(Shop(each(Day.all), 1))
  expect count_found_by_arrows(targets) == targets.size
}

test "the arrow keys can get to every target of a ragged pile" {
  targets = targets_of(quiet_shop(ragged_stock(each(0..60))))
  expect count_found_by_arrows(targets) == targets.size
}

test "the arrow keys can get to a hollow that's drawn almost on top of an orange" {
  targets = targets_of(quiet_shop(ragged_stock(120)))
  expect target_at(targets, at(2, 1, 1)).distance(target_at(targets, at(0, 0, 0)).at) < 0.3
  expect count_found_by_arrows(targets) == targets.size
}

test "of any two places that are drawn one above the other, an arrow leads from each to the other" {
  camera = Camera { origin: Point {}, scale: 10.0, quarter_turns: F64(each(0..4)) }
  targets = places(6).map(place => Target {
    spot: Spot { display: 0, place },
    kind: :fruit,
    at: camera.on_screen(camera.flatten(position_of(place, 6))),
    scale: camera.scale,
  })

  for from in targets {
    for to in targets.filter(to => to.spot != from.spot and (to.at.x - from.at.x).abs() < 1.0) {
      arrow = Point { y: if to.at.y > from.at.y { 1.0 } else { -1.0 } }
      expect target_toward([from, to], from.at, arrow)?.spot == to.spot
    }
  }
}

test "a theft is marked on its own display, and the top of each pile is over its table's middle" {
  prime = at(0, 3, 1, display: each(0..2))
  var shop = quiet_shop(full_stock([4, 4, 6], spot => if spot == prime { 2000 } else { 900 }))
  hover_over(edit shop, prime)
  expect reachable(shop).filter(((_, kind)) => kind != :fruit) == [(prime, Kind.wanted)]
  await_theft(edit shop, prime)
  expect reachable(shop).filter(((_, kind)) => kind == :hole or kind == :wanted)
    == [(prime, Kind.hole)]

  cameras = lay_out(Point { x: 900.0, y: 500.0 }, [4, 4, 6]).cameras
  for display, top in [3, 3, 5] {
    target = targets_of(shop).first_where(target => target.spot == at(top, 0, 0, display: display))
    over_middle = Position { y: position_of(at(top, 0, 0).place, top + 1).y }
    expect target?.at == cameras[display].on_screen(over_middle.flat())
  }
}

test "once a wanted orange is wedged, mold is more pressing than taking the wedge back" {
  (prime, moldy) = (at(0, 4, 1), at(0, 1, 4))
  var shop = quiet_shop(full_stock([5], spot => if spot == prime {
    2000
  } else if spot == moldy {
    0
  } else {
    900
  }))

  hover_over(edit shop, prime)
  expect most_pressing(targets_of(shop), none)?.spot == prime
  expect shop.act(prime) == :wedge
  expect most_pressing(targets_of(shop), prime)?.spot == moldy
}

test "while anything needs doing, what's most pressing is never to take a wedge or an orange out" {
  var shop = Shop(each(Day.all), 1)
  while shop.is_open() {
    for _ in 0..7 { _ = shop.advance() }
    target = most_pressing(targets_of(shop), none) else panic("nothing is in reach")
    if target.kind == :fruit { continue }
    move = shop.act(target.spot) catch _ { continue }
    expect move is :stack | :plug | :wedge | :bin
  }
}

test "on any screen, each crate takes a click, and the spare wedges and the floor don't" {
  size = Point { x: each(320.0, 390.0, 768.0, 2560.0), y: each(176.0, 264.0, 350.0, 600.0, 1200.0) }
  shop = quiet_shop(Stock(week_widths[..each(1..=3)]))
  (targets, layout) = (targets_of(shop, size: size), lay_out(size, shop.plan.widths))
  for crate in 0..3 {
    for x in [0.0, 6.5, 13.0] {
      flat = Point { x: F64(crate) * crate_spacing + x, y: -2.2 }
      expect click_at(targets, layout, crates_corner(size) + flat * crates_scale(size))
        == some(:crates)
    }
  }

  for (x, y) in [(-2.0, -2.2), (45.0, -1.4), (6.5, -7.0)] {
    point = crates_corner(size) + Point { x, y } * crates_scale(size)
    expect click_at(targets, layout, point) != some(:crates)
  }
}

test "a hole that's near the crates still draws the clicks on their edge" {
  layout = lay_out(Point { x: 390.0, y: 350.0 }, [5])
  edge = crates_corner(layout.size) + Point { x: 21.0, y: -5.0 } * crates_scale(layout.size)
  hole = Target { spot: at(0, 4, 4), kind: :hole, at: edge - Point { y: 20.0 }, scale: 10.0 }
  expect click_at([], layout, edge) == some(:crates)
  expect click_at([hole], layout, edge) == some(:spot(hole.spot))
}

test "in the smallest pictures, the pixel at the middle of each target picks it, all through a day" {
  var shop = Shop(:saturday, each(1..=3))
  while shop.is_open() {
    for _ in 0..100 { _ = shop.advance() }
    for (x, y) in [(625.0, 154.0), (305.0, 245.0), (440.0, 245.0)] {
      targets = targets_of(shop, size: Point { x, y })
      for target in targets {
        pixel = Point { x: target.at.x.round(), y: target.at.y.round() }
        expect target_near(targets, pixel)?.spot == target.spot
      }
    }
  }
}

test "however near a plate is, a finger on a spot or on a crate's fruit isn't given to an arrow" {
  size =
    each(Point { x: 625.0, y: 154.0 }, Point { x: 320.0, y: 245.0 }, Point { x: 390.0, y: 320.0 })
  shop = quiet_shop(full_stock(each(week_widths, Day.saturday.plan().widths), _ => 900))
  (targets, layout) = (targets_of(shop, size: size), lay_out(size, shop.plan.widths))
  for target in targets {
    expect click_at(targets, layout, target.at, by_touch: true) == some(:spot(target.spot))
  }

  for across in 1..42 {
    point = crates_corner(size) + Point { x: F64(across), y: -5.4 } * crates_scale(size)
    expect click_at(targets, layout, point, by_touch: true) == some(:crates)
  }
}
