// Avalanches that are set up for show, to play beside the title.
import ../rules/fruit { Freshness }
import ../rules/place { Place, places }
import ../rules/shop { Avalanche }
import ../rules/sight { Side }
import ../rules/stock { Spot, Stock }
import ../rules/supply { fill_display }
import ../rules/visit { Pick, Shopper, Visit }

const width = 6

// What happens when this shopper takes this orange from a full pyramid.
pub fn staged(place: Place, culprit: Visit) -> Avalanche {
  var stock = Stock([width])
  freshness: List<Freshness> =
    List.filled_by(places(width).size, index => if index % 4 == 1 { 900 } else { 1500 })
  fill_display(edit stock, 0, freshness)

  gap = Spot { display: 0, place }
  pick = Pick { place, orange: stock.pull(gap, :shopper) }
  teetering = stock.piles[0]
  fallen = stock.release(gap)
  standing = stock.piles[0]
  Avalanche {
    tick: 0,
    culprit,
    pick,
    quarter_turns: 0,
    teetering,
    standing,
    fallen,
    oranges: stock.oranges,
  }
}

// Each kind of shopper takes a turn, from each side, at the middle of the bottom row.
pub fn showpiece(number: Int) -> Avalanche {
  side = Side.all[(number + 1) % 2]
  shopper = Shopper.all[(number + 1) % Shopper.all.size]
  along = 2 + number / 2 % 2
  (row, column) = if side == :left { (width - 1, along) } else { (along, width - 1) }
  staged(
    Place { layer: 0, row, column },
    Visit { shopper, display: 0, side, whim: u16.wrap(number * 11 + 8) },
  )
}
