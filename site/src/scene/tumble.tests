import ../rules/place { Place, places }
import ../rules/visit { Visit }
import ./staged { staged }

fn avalanche_at(place: Place) -> Avalanche {
  staged(place, Visit { shopper: :regular, display: 0, side: :left, whim: 0 })
}

test "every fallen orange, and no other, is off the table before it's swept away" {
  avalanche = avalanche_at(each(places(6)))
  var tumble = Tumble(avalanche)
  expect tumble.balls.map(ball => ball.id) == avalanche.fallen.values()
  tumble.advance(lifetime - 0.5)
  expect tumble.balls.all(ball => floor <= ball.at.y < 0.0)
}

test "slow motion shows the same bounces" {
  var quick = Tumble(avalanche_at(Place { layer: 0, row: 0, column: 2 })), slow = copy quick
  quick.advance(1.03125)
  for _ in 0..132 { slow.advance(1.0 / 128.0) }
  expect slow.balls == quick.balls
}
