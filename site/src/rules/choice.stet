// Which orange a shopper goes for.
import ./fruit { Grade }
import ./place { Place }
import ./sight { Face, is_in_view }
import ./stock { Spot, Stock }

// Where a shopper is looking. They see only the layers below their eye level, and `whim` is what
// sets their taste apart from the next shopper's.
pub data Gaze { display: Size, face: Face, eye_level: Int, whim: u16 }

pub fn Gaze.sees(self, stock: Stock, place: Place) -> Bool {
  pile = stock.piles[@display]
  place.layer < @eye_level and pile.fruit.has(place) and is_in_view(pile, @face, place)
}

pub fn Gaze.sees_mold(self, stock: Stock) -> Bool {
  stock.piles[@display].fruit.any(
    (place, id) => stock.oranges[id].is_moldy() and @sees(stock, place)
  )
}

fn Gaze.grade_at(self, stock: Stock, place: Place) -> Grade {
  claim if stock.piles[@display].fruit.get(place) is some(id) {
    result == stock.oranges[id].grade()
  }

  orange = stock.orange_at(Spot { display: @display, place }) else return :moldy
  orange.grade()
}

// Whether the shopper can see an orange here that's fit to eat.
fn Gaze.is_on_offer(self, stock: Stock, place: Place) -> Bool {
  spec pile = stock.piles[@display]
  claim result
    == (pile.fruit.get(place) is some(id)
      and stock.oranges[id].freshness > 0
      and @sees(stock, place))

  @grade_at(stock, place) != :moldy and @sees(stock, place)
}

// An orange that holds up others beats any that doesn't, and after that the better grade wins.
// Between equals, a heavy load is tempting, but so is one that has caught this shopper's eye.
fn Gaze.appeal(self, stock: Stock, place: Place) -> (Bool, Int, Int) {
  load = stock.piles[@display].load_on(place)
  fancy = (Int(@whim) + 1) * (place.x() * 31 + place.z() * 17 + place.layer * 7 + 5) % 101 / 12
  (load > 0, Int(@grade_at(stock, place)), load + fancy)
}

pub fn Gaze.choose(self, stock: Stock) -> Place? {
  require @display < stock.piles.size
  spec pile = stock.piles[@display]

  // A shopper goes without only if they can see nothing that's fit to eat.
  claim (result is none) == every place: Place { not @is_on_offer(stock, place) }

  // Otherwise they choose one that they can see, and none that they can see is better.
  claim if result is some(best) {
    @is_on_offer(stock, best) and every other: Place {
      if @is_on_offer(stock, other) { @appeal(stock, other) <= @appeal(stock, best) }
    }
  }

  // Never the top orange: while they can see one that holds up others, they take such a one, and
  // of no worse a grade.
  claim every other: Place {
    if @is_on_offer(stock, other) and pile.load_on(other) > 0 {
      result is some(best)
        and pile.load_on(best) > 0
        and @grade_at(stock, best).cents >= @grade_at(stock, other).cents
    }
  }

  // Of two that both hold up nothing, they never take the cheaper.
  claim every other: Place {
    if @is_on_offer(stock, other) and result is some(best) and pile.load_on(best) == 0 {
      @grade_at(stock, best).cents >= @grade_at(stock, other).cents
    }
  }

  on_offer = stock.piles[@display].fruit.keys().filter(place => @is_on_offer(stock, place))
  on_offer.max_by(place => @appeal(stock, place))
}
