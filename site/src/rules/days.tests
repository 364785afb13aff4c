// These tests play whole days, to keep each day's goals honest.
import ./helpers { next_request }
import ./shop { Shop }
import ./tally { takings }

// The takings of a player who makes one move in every `pace` ticks.
fn play(day: Day, seed: Int, pace: Int) -> Int {
  var shop = Shop(day, seed)
  while not shop.is_over() {
    _ = shop.advance()
    if shop.tick % pace != 0 { continue }
    request = next_request(copy shop, edit shop.rng) else continue
    _ = shop.grant(request) catch _ { continue }
  }

  takings(shop.stock.oranges)
}

fn stars(day: Day, pace: Int) -> List<Size> {
  List.filled_by(5, seed => day.stars_for(play(day, seed, pace))).sorted()
}

test "standing idle earns no star, an easy pace earns one, and a quick one usually earns three" {
  day = each(Day.all)
  expect stars(day, 9999) == [0, 0, 0, 0, 0]
  expect stars(day, 16)[0] >= 1
  expect stars(day, 5)[2] == 3
}

test "a day with nothing touched takes just what the shoppers' own sight leads them to" {
  expect play(:tuesday, 0, 9999) == 360 and play(:saturday, 3, 9999) == 865
  expect play(:tuesday, 239, 9999) == 845 and Day.tuesday.stars_for(845) == 1
}

expect [599, 600, 1299, 1300].map(cents => Day.monday.stars_for(cents)) == [0, 1, 2, 3]
expect Day.friday.next() == some(:saturday) and Day.saturday.next() is none
