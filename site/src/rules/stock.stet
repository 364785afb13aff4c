// The ledger of where every orange is, and the piles that have to agree with it.
import ./fruit { Freshness, Grade, grade_of, spotted }
import ./pile { OrangeId, Pile }
import ./place { Place, Width }

const wedge_count = 3

// A place on one of the shop's displays.
pub data Spot { display: Size, place: Place }

pub type Holder = grocer | shopper
pub type Buyer = shopper | juicer
pub type Waste = fell | moldy | no_room

pub type Whereabouts = crated | stacked(Spot) | held(Holder) | sold(Buyer) | discarded(Waste)

pub data Orange { freshness: Freshness, whereabouts: Whereabouts }

pub fn Orange.grade(self) -> Grade { grade_of(@freshness) }
pub fn Orange.is_moldy(self) -> Bool { @freshness == 0 }
pub fn Orange.is_loose(self) -> Bool { @whereabouts is :crated | :held(_) }

// Whether an orange is spotted or moldy, so that it can be binned, and the juicer won't have it.
pub fn Orange.is_spoiled(self) -> Bool { @freshness <= spotted }

// Whether two oranges lie against each other on the same display.
pub spec fn are_touching(one: Orange, other: Orange) -> Bool {
  one.whereabouts is :stacked(here)
    and other.whereabouts is :stacked(there)
    and here.display == there.display
    and here.place.touches(there.place)
}

// No orange is lost from the ledger, and one that was sold or discarded stays just as it was.
pub spec fn keeps_the_past(before: [Orange], after: [Orange]) -> Bool {
  after.size >= before.size and every id, orange in before {
    if orange.whereabouts is :sold(_) | :discarded(_) { after[id] == orange }
  }
}

// An orange is never struck from the ledger, so its position there is its id.
pub type Stock { pub readonly oranges: List<Orange> = [], pub readonly piles: List<Pile> }
  // An orange that the ledger calls stacked is in the pile, just where the ledger says.
  claim every id, orange in @oranges {
    if orange.whereabouts is :stacked(spot) {
      spot.display < @piles.size and @piles[spot.display].fruit.get(spot.place) == id
    }
  }
  // An orange in a pile is nowhere else: not in another place, a crate, a hand, a bag or the bin.
  claim every display, pile in @piles {
    every place, id in pile.fruit {
      id < @oranges.size and @oranges[id].whereabouts == :stacked(Spot { display, place })
    }
  }
  // Nobody is ever sold a moldy orange, nor the juicer a spotted one.
  claim every orange in @oranges {
    if orange.whereabouts is :sold(_) { not orange.is_moldy() }
  }
  claim every orange in @oranges {
    if orange.whereabouts == :sold(:juicer) { not orange.is_spoiled() }
  }
  // The displays never have more than three wedges between them.
  claim @piles.sum(pile => pile.braces.count((_, brace) => brace == :wedge)) <= 3
  claim every method { keeps_the_past(old @oranges, @oranges) }

pub fn Stock.new(widths: [Width]) -> Stock { Stock { piles: widths.map(width => Pile(width)) } }

pub fn Stock.id_at(self, spot: Spot) -> OrangeId? { @piles[spot.display].fruit.get(spot.place) }

pub fn Stock.orange_at(self, spot: Spot) -> Orange? { @oranges[try @id_at(spot)] }

pub fn Stock.count(self, whereabouts: Whereabouts) -> Size {
  @oranges.count(orange => orange.whereabouts == whereabouts)
}

pub fn Stock.wedges_left(self) -> Int {
  claim result == 3 - @piles.sum(pile => pile.braces.count((_, brace) => brace == :wedge))

  wedge_count - @piles.sum(pile => pile.wedges())
}

pub fn Stock.can_wedge(self, spot: Spot) -> Bool {
  @wedges_left() > 0 or @piles[spot.display].braces.get(spot.place) == some(:wedge)
}

pub spec fn Stock.has_fingers_in(self, spot: Spot) -> Bool {
  spot.display < @piles.size and @piles[spot.display].braces.get(spot.place) == some(:fingers)
}

// Whether no shopper has an orange in their hand, or their fingers in a pile.
pub spec fn Stock.is_untouched(self) -> Bool {
  (every orange in @oranges { orange.whereabouts != :held(:shopper) })
    and every spot: Spot { not @has_fingers_in(spot) }
}

pub fn Stock.is_at_rest(self) -> Bool {
  claim result == @is_untouched()

  prove every display, pile in @piles {
    every place, brace in pile.braces {
      (brace == :fingers) == @has_fingers_in(Spot { display, place })
    }
  }

  @oranges.all(orange => orange.whereabouts != :held(:shopper))
    and @piles.all(pile => pile.braces.all((_, brace) => brace == :wedge))
}

// Of the oranges with these whereabouts, the one that was delivered first.
pub fn Stock.first(self, whereabouts: Whereabouts) -> OrangeId? {
  @oranges.find_where(orange => orange.whereabouts == whereabouts)
}

// Whether `after` is the same ledger as `before`, but for one orange that has gone somewhere else.
pub spec fn is_moved(before: [Orange], after: [Orange], id: Int, to: Whereabouts) -> Bool {
  after.size == before.size and every other, orange in before {
    after[other].freshness == orange.freshness
      and after[other].whereabouts == if other == id { to } else { orange.whereabouts }
  }
}

pub fn Stock.deliver(edit self, freshness: Freshness) -> OrangeId {
  claim @oranges == old @oranges + [Orange { freshness, whereabouts: :crated }]

  @oranges.push(Orange { freshness, whereabouts: :crated })
  @oranges.size - 1
}

pub fn Stock.can_stack(self, id: OrangeId, spot: Spot) -> Bool {
  id < @oranges.size
    and spot.display < @piles.size
    and @oranges[id].is_loose()
    and @piles[spot.display].is_hollow(spot.place)
}

pub fn Stock.stack(edit self, id: OrangeId, spot: Spot) {
  proved require @can_stack(id, spot)
  require @can_stack(id, spot)
  claim is_moved(old @oranges, @oranges, id, :stacked(spot))

  @piles[spot.display].stack(spot.place, id)
  @oranges[id].whereabouts = :stacked(spot)
}

pub fn Stock.wedge(edit self, spot: Spot) {
  require @piles[spot.display].is_firm(spot.place)
  proved require @can_wedge(spot)
  claim @oranges == old @oranges

  @piles[spot.display].wedge(spot.place)
}

// Takes an orange from its pile, and leaves its place braced.
pub fn Stock.pull(edit self, spot: Spot, holder: Holder) -> OrangeId {
  require @id_at(spot) is not none
  claim old @id_at(spot) == result and is_moved(old @oranges, @oranges, result, :held(holder))

  id = @piles[spot.display].pull(spot.place)
  @oranges[id].whereabouts = :held(holder)
  id
}

// Takes a brace away. Whatever falls is bruised, and goes in the bin.
pub fn Stock.release(edit self, gap: Spot) -> Map<Place, OrangeId> {
  claim @oranges.size == old @oranges.size
  claim every id, before in old @oranges {
    has_fallen = before.whereabouts is :stacked(spot)
      and spot.display == gap.display
      and result.has(spot.place)
    @oranges[id].freshness == before.freshness
      and @oranges[id].whereabouts
        == if has_fallen { :discarded(:fell) } else { before.whereabouts }
  }

  fallen = @piles[gap.display].release(gap.place)
  for edit orange in @oranges {
    if orange.whereabouts is :stacked(spot)
        and spot.display == gap.display
        and fallen.has(spot.place) {
      orange.whereabouts = :discarded(:fell)
    }
  }

  fallen
}

pub fn Stock.is_ready_to_sell(self, id: OrangeId) -> Bool {
  id < @oranges.size and @oranges[id].whereabouts == :held(:shopper) and not @oranges[id].is_moldy()
}

pub fn Stock.sell(edit self, id: OrangeId) {
  proved require @is_ready_to_sell(id)
  require @is_ready_to_sell(id)
  claim is_moved(old @oranges, @oranges, id, :sold(:shopper))

  @oranges[id].whereabouts = :sold(:shopper)
}

pub fn Stock.discard(edit self, id: OrangeId, why: Waste) {
  require @oranges[id].is_loose()
  claim is_moved(old @oranges, @oranges, id, :discarded(why))

  @oranges[id].whereabouts = :discarded(why)
}

pub fn Stock.put_back(edit self, id: OrangeId) {
  proved require id < @oranges.size and @oranges[id].whereabouts == :held(:grocer)
  claim is_moved(old @oranges, @oranges, id, :crated)

  @oranges[id].whereabouts = :crated
}

pub fn Stock.add_pile(edit self, width: Width) {
  claim @oranges == old @oranges and @piles == old @piles + [Pile(width)]

  @piles.push(Pile(width))
}

pub fn Orange.is_on(self, display: Size) -> Bool {
  @whereabouts is :stacked(spot) and spot.display == display
}

// Whether a display has been left bare, with its sound fruit juiced and the rest binned, and
// nothing else has changed.
pub spec fn is_cleared(before: Stock, after: Stock, display: Size) -> Bool {
  after.piles == before.piles.with_item_at(display, Pile(before.piles[display].width))
    and after.oranges.size == before.oranges.size
    and every id, orange in before.oranges {
      fate: Whereabouts = if orange.freshness > spotted {
        :sold(:juicer)
      } else {
        :discarded(:moldy)
      }

      after.oranges[id].freshness == orange.freshness
        and after.oranges[id].whereabouts
          == if orange.is_on(display) { fate } else { orange.whereabouts }
    }
}

pub fn Stock.clear(edit self, display: Size) {
  require display < @piles.size
  claim is_cleared(old self, self, display)

  @piles[display] = Pile(@piles[display].width)
  for edit orange in @oranges {
    if orange.is_on(display) {
      orange.whereabouts = if orange.is_spoiled() { :discarded(:moldy) } else { :sold(:juicer) }
    }
  }
}

pub fn Stock.touches_mold(self, spot: Spot) -> Bool {
  claim if @orange_at(spot) is some(orange) {
    result == any source in @oranges { source.is_moldy() and are_touching(source, orange) }
  }

  @piles[spot.display].fruit.any(
    (place, id) => place.touches(spot.place) and @oranges[id].is_moldy()
  )
}

// Fruit ages only while it's on display. The crates are kept cold.
pub fn Stock.ripen(edit self, ticks: u8) {
  claim @oranges.size == old @oranges.size
  claim every id, before in old @oranges {
    loss = if before.whereabouts is :stacked(_) { min(Int(ticks), before.freshness) } else { 0 }
    @oranges[id].whereabouts == before.whereabouts
      and @oranges[id].freshness == before.freshness - loss
  }

  for edit orange in @oranges {
    if orange.whereabouts is :stacked(_) { orange.freshness = max(0, orange.freshness - ticks) }
  }
}

// Whether nothing has changed, except that some oranges which touch a moldy one are now spotted.
pub spec fn is_only_infected(before: Stock, after: Stock) -> Bool {
  identical(after.piles, before.piles)
    and after.oranges.size == before.oranges.size
    and every id, orange in before.oranges {
      after.oranges[id] == orange
        or (orange.freshness > spotted
          and after.oranges[id] == Orange { ..orange, freshness: spotted }
          and any source in before.oranges {
            source.freshness == 0 and are_touching(source, orange)
          })
    }
}

// Leaves an orange just a few seconds from mold. It can only catch that from one that it touches.
pub fn Stock.infect(edit self, spot: Spot) {
  proved require @touches_mold(spot)
  claim is_only_infected(old self, self)

  id = @id_at(spot) else return
  @oranges[id].freshness = min(@oranges[id].freshness, spotted)
}

pub data SavedStock { oranges: List<Orange>, piles: List<Pile> }

pub Stock is StandIn {
  fn stand_in(self) -> SavedStock { SavedStock { oranges: @oranges, piles: @piles } }

  fn from_stand_in(take saved: SavedStock) -> Stock? {
    SavedStock { oranges, piles } = take saved
    for id, orange in oranges {
      is_possible = match orange.whereabouts {
        :stacked(spot) =>
          spot.display < piles.size and piles[spot.display].fruit.get(spot.place) == id
        :sold(:shopper) => not orange.is_moldy()
        :sold(:juicer) => not orange.is_spoiled()
        else => true
      }

      if not is_possible { return none }
    }

    for display, pile in piles {
      is_in_ledger = pile.fruit.all((place, id) => {
        id < oranges.size and oranges[id].whereabouts == :stacked(Spot { display, place })
      })

      if not is_in_ledger { return none }
    }

    if piles.sum(pile => pile.wedges()) > wedge_count { return none }
    Stock { oranges, piles }
  }
}

// No real stock is refused or changed by being saved.
pub proof fn stock_reads_back(stock: Stock) {
  claim identical(Stock.from_stand_in(stock.stand_in()), some(stock))
}
