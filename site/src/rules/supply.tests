import random
import ./days { Day }
import ./grocer { is_walled_in }

test "from Tuesday, bar Wednesday, each display hides one old orange where no face will show it" {
  (day, seed) = (each(Day.all), each(1..=10))
  var rng = random.new(seed)
  stock = opening_stock(day.plan(), edit rng)
  for pile in stock.piles {
    aged = pile.fruit.keys().filter(place => stock.oranges[pile.fruit[place]].freshness <= 350)
    expect aged.size == if day is :monday | :wednesday { 0 } else { 1 }

    var finished = Stock([pile.width])
    fill_display(edit finished, 0, List.filled(places(pile.width).size, 900))
    expect aged.all(place => is_walled_in(finished.piles[0], place))
  }
}

test "the shop opens with two crates for one display, and three for more" {
  var rng = random.new(1)
  expect Day.all.map(day => opening_stock(day.plan(), edit rng).count(:crated))
    == [24, 24, 36, 36, 36, 36]
}
