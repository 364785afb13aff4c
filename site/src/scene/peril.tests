import ../rules/helpers { full_stock }
import ../rules/place { places }
import ../rules/visit { Pick, Stage }

fn in_peril(pile: Pile, visits: [Visit], peril: Peril) -> Set<Place> {
  Set.of(pile.fruit.keys().filter(place => peril_of(place, pile, visits) == peril))
}

test "the oranges that tremble are just those that then fall" {
  place = each(places(4))
  var pile = copy full_stock([4], _ => 900).piles[0]
  stage = Stage.hovering(Pick { place, orange: 0 })
  visits = [Visit { shopper: :regular, display: 0, side: :left, whim: 0, stage }]
  threatened = in_peril(pile, visits, :threatened)

  var wedged = copy pile
  wedged.wedge(place)
  expect in_peril(wedged, visits, :threatened).is_empty()

  _ = pile.pull(place)
  expect in_peril(pile, [], :teetering) == threatened
  expect Set.of(pile.release(place).keys()) == threatened
}
