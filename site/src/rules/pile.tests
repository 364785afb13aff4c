fn full_pile(width: Width) -> Pile {
  var pile = Pile(width)
  for id, place in places(width) { pile.stack(place, id) }
  pile
}

fn at(layer: Int, row: Int, column: Int) -> Place { Place { layer, row, column } }

fn steal(edit pile: Pile, place: Place) -> List<Place> {
  _ = pile.pull(place)
  pile.release(place).keys()
}

test "a corner takes its ridge down, and the middle of an edge takes most of its face" {
  var pile = full_pile(5)
  expect Set.of(steal(edit pile, at(0, 0, 0))) == Set.of([1, 2, 3, 4].map(up => at(up, 0, 0)))
  expect pile.height() == 4

  pile = full_pile(5)
  expect pile.load_on(at(0, 0, 2)) == 8
  expect steal(edit pile, at(0, 0, 2)).size == 8 and pile.fruit.size == 46
}

test "a hole that's plugged in time brings nothing down" {
  var pile = full_pile(4)
  _ = pile.pull(at(0, 0, 1))
  expect pile.hollows() == [at(0, 0, 1)]
  pile.stack(at(0, 0, 1), 99)
  expect pile.release(at(0, 0, 1)).is_empty() and pile.fruit.size == 30
}

test "a wedge outlasts its orange, but not the fruit that it stands on" {
  var pile = full_pile(3)
  pile.wedge(at(1, 0, 0))
  _ = pile.pull(at(1, 0, 0))
  expect pile.braces.get(at(1, 0, 0)) == some(:wedge) and pile.height() == 3
  expect steal(edit pile, at(0, 0, 0)) == [at(2, 0, 0)] and pile.braces.is_empty()
}

expect Pile(2).height() == 0 and Pile(2).hollows().size == 4

// The model drops whatever has fewer than four things touching it from below, until all is still.
fn settled(take firm: List<Place>) -> List<Place> {
  loop {
    standing = firm.filter(place => {
      below = firm.count(other => other.layer < place.layer and other.touches(place))
      place.layer == 0 or below == 4
    })

    if standing.size == firm.size { return firm }
    firm = standing
  }
}

type Step = stack | wedge | pull | release

test "a pile falls as the model does" (steps: List<(Step, u8)>) {
  var pile = full_pile(4), firm = places(4)
  for (step, number) in steps {
    place = places(4)[number % 30]
    match step {
      :stack if pile.is_hollow(place) => {
        pile.stack(place, 0)
        if not firm.has(place) { firm.push(place) }
      }
      :wedge if pile.is_firm(place) => pile.wedge(place)
      :pull if pile.fruit.has(place) => _ = pile.pull(place)
      :release => {
        if pile.fruit.has(place) and number >= 128 { _ = pile.pull(place) }
        if not pile.fruit.has(place) { firm = settled(firm.filter(other => other != place)) }
        _ = pile.release(place)
      }
      else => {}
    }

    expect Set.of(places(4).filter(other => pile.is_firm(other))) == Set.of(firm)
  }
}
