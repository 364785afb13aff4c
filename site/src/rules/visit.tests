import ./helpers { at, full_stock }

// The south face, which looks left before any turn, has one prime orange, and the east face
// another.
fn stall() -> Stock {
  full_stock([4], spot => if spot == at(0, 3, 1) or spot == at(1, 1, 2) { 2000 } else { 800 })
}

fn commuter() -> Visit {
  Visit { shopper: :commuter, display: 0, side: :left, whim: 0 }
}

fn run(edit visit: Visit, edit stock: Stock, ticks: Int, turns: Int = 0) -> List<Deed> {
  var deeds = List<Deed>()
  for _ in 0..ticks {
    if visit.advance(edit stock, turns, true) is some(deed) { deeds.push(deed) }
  }

  deeds
}

test "a commuter walks up, hovers, snatches, lets go, pays and leaves" {
  var stock = stall(), visit = commuter()
  pick = Pick { place: at(0, 3, 1).place, orange: 13 }
  expect run(edit visit, edit stock, 9 + 10).is_empty() and visit.stage == :hovering(pick)
  expect run(edit visit, edit stock, 1) == [:snatched] and stock.count(:held(:shopper)) == 1
  expect run(edit visit, edit stock, 14).is_empty()
  expect run(edit visit, edit stock, 1) == [:let_go(pick)]
  expect run(edit visit, edit stock, 6) == [:paid(:prime)] and stock.count(:sold(:shopper)) == 1
  expect run(edit visit, edit stock, 9).is_empty() and visit.stage == :gone
}

test "turning the display moves the hand, and starts the warning over" {
  var stock = stall(), visit = commuter()
  _ = run(edit visit, edit stock, 19)
  expect run(edit visit, edit stock, 11, turns: 1).is_empty()
  expect run(edit visit, edit stock, 1, turns: 1) == [:snatched]
  expect stock.id_at(at(1, 1, 2)) is none and stock.id_at(at(0, 3, 1)) == 13
}

test "the warning runs on through a turn that leaves the same orange the best in view" {
  // A corner shows on both the south face and the east.
  var stock = full_stock([4], spot => if spot == at(0, 3, 3) { 2000 } else { 800 })
  var visit = commuter()
  expect run(edit visit, edit stock, 19).is_empty()
  expect run(edit visit, edit stock, 1, turns: 1) == [:snatched]
  expect stock.id_at(at(0, 3, 3)) is none
}

test "a plugged hole frees the shopper as soon as the orange is clear" {
  var stock = stall(), visit = commuter()
  _ = run(edit visit, edit stock, 20)
  id = stock.deliver(900)
  stock.stack(id, at(0, 3, 1))
  expect run(edit visit, edit stock, 3 + 6) == [:paid(:prime)]
}

test "of two hands over one orange, the slower looks elsewhere" {
  var stock = full_stock([4], spot => if spot == at(0, 3, 3) { 2000 } else { 800 })
  var first = commuter(), second = Visit { ..commuter(), side: :right }
  for _ in 0..20 {
    _ = run(edit first, edit stock, 1)
    _ = run(edit second, edit stock, 1)
  }

  expect first.stage is :gripping(_) and second.stage is :hovering(_) and second.elapsed == 0
  expect stock.count(:held(:shopper)) == 1
}

test "a shopper who sees mold leaves without buying" {
  var stock = full_stock([4], spot => if spot == at(1, 2, 0) { 0 } else { 800 }), visit = commuter()
  expect run(edit visit, edit stock, 9) == [:recoiled] and visit.stage == :leaving(:disgusted)
}

test "a hovering hand is withdrawn at closing time" {
  var stock = stall(), visit = commuter()
  _ = run(edit visit, edit stock, 19)
  expect visit.advance(edit stock, 0, false) is none and visit.stage == :leaving(:let_down)
}

// The ticks of a shopper's first warning and first grip, and how many oranges they buy.
fn habits(shopper: Shopper) -> (Int, Int, Int) {
  var stock = full_stock([5], _ => 800), visit = Visit { ..commuter(), shopper }
  var warning = 0, grip = 0
  while visit.stage != :gone {
    if run(edit visit, edit stock, 1) is [:let_go(pick)] { _ = stock.release(visit.spot(pick)) }
    if visit.bought > 0 { continue }
    if visit.stage is :hovering(_) { warning += 1 }
    if visit.stage is :gripping(_) { grip += 1 }
  }

  (warning, grip, stock.count(:sold(:shopper)))
}

test habits {
  :regular  => (18, 24, 2)
  :granny   => (26, 32, 3)
  :commuter => (11, 15, 1)
  :child    => (15, 20, 1)
}

test "from the right, all but a child go for the prime orange on the second layer" {
  shopper = each(Shopper.all)
  var stock = stall(), visit = Visit { ..commuter(), shopper, side: :right }
  _ = run(edit visit, edit stock, 9)
  :hovering(pick) = visit.stage else panic("the hand isn't out")
  if shopper == :child {
    expect pick.place.layer == 0 and pick.place.column == 3
  } else {
    expect pick.place == at(1, 1, 2).place
  }
}

test "mold that's turned into view drives a hovering shopper off, unless the bell has" {
  var stock = full_stock([4], spot => if spot == at(1, 1, 2) { 0 } else { 800 }), visit = commuter()
  expect run(edit visit, edit stock, 19).is_empty()
  is_open = each(true, false)
  expect (visit.advance(edit stock, 1, is_open) == some(:recoiled)) == is_open
  expect visit.stage == :leaving(if is_open { :disgusted } else { :let_down })
}
