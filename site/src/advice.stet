// The line under the picture, which says what most needs doing.
import ./rules/grocer { are_crates_full, is_walled_in }
import ./rules/mold { mold_on }
import ./rules/shop { Shop }
import ./rules/stock { Spot }
import ./scene/targets { Kind }

// `spots` are those that the player can reach.
pub fn advice(shop: Shop, spots: [(Spot, Kind)], is_morning: Bool = false) -> Text {
  if first_of(spots, :hole) is some(hole) {
    return "Plug the hole, or {load_on(shop, hole).with_noun("orange")} will fall!"
  }

  if not shop.is_open() { return "That's the closing bell." }
  if first_of(spots, :mold) is not none {
    return "Mold drives shoppers away. Bin it, or turn it to the back."
  }

  if first_of(spots, :wanted) is some(spot) {
    return "That one is holding up {load_on(shop, spot)}. Wedge it, or get ready to plug the hole."
  }

  housekeeping(shop, spots, is_morning)
}

fn housekeeping(shop: Shop, spots: [(Spot, Kind)], is_morning: Bool) -> Str {
  if shop.stock.count(:held(:grocer)) > 0 {
    if are_crates_full(shop.stock) {
      return "You're holding an orange. Put it in a hollow, as the crates are full."
    }

    return "You're holding an orange. Put it in a hollow, or back in the crates."
  }

  if shop.stock.count(:crated) == 0 {
    if is_morning { return "The crates are empty. Buy one before you open." }
    return "The crates are empty. Borrow from the top if you must."
  }

  if first_of(spots, :wedged_hole) is not none {
    return "Plug a wedged hole to get its wedge back."
  }

  if first_of(spots, :hollow) is not none {
    return "Stack in the hollows marked +. Tall piles draw more shoppers."
  }

  if shop.stock.piles.any(pile => pile.hollows().any(place => not is_walled_in(pile, place))) {
    return "There's a hollow round the back. Turn the display."
  }

  for display in 0..shop.displays.size {
    if mold_on(shop.stock, display) > 0 {
      return "Flies. There's mold round the back, or deep inside."
    }
  }

  if shop.stock.piles.any(pile => not pile.hollows().is_empty()) {
    return "There's a hollow walled in, where no turn will show it."
  }

  "Not an orange out of place. For now."
}

fn first_of(spots: [(Spot, Kind)], wanted: Kind) -> Spot? {
  spots.first_where(((_, kind)) => kind == wanted)?.0
}

fn load_on(shop: Shop, spot: Spot) -> Size { shop.stock.piles[spot.display].load_on(spot.place) }
