// What the player can do by putting a hand to one spot on a display, or to the crates.
import ./fruit { spotted }
import ./pile { OrangeId, Pile }
import ./place { Place }
import ./sight { Side, face_toward, is_in_view, shows_middle }
import ./stock { Orange, Spot, Stock, is_moved }
import ./supply { crate_room }

pub table Move | label: Str {
  stack        | "Stack"
  plug         | "Plug"
  wedge        | "Wedge"
  unwedge      | "Take the wedge back"
  lift         | "Pick up"
  bin          | "Bin it"
}

pub table Refusal | reason: Str {
  out_of_reach    | "You can't reach that from here. Turn the display."
  no_fruit        | "The crates are empty. Borrow an orange from the top of a pile."
  no_wedges       | "You're out of wedges. Plug a wedged hole to get one back."
  hands_full      | "You're already holding an orange. Put it in a hollow, or back in the crates."
  all_full        | "You're already holding an orange. Put it in a hollow, as the crates are full."
  empty_hand      | "You're not holding an orange."
  crates_full     | "There's no room in the crates. Put it in a hollow."
  walls_in        | "That would wall in a wedge. Plug its hole or take it back first."
  hand_in_pile    | "It won't turn with a shopper's hand in it."
}

// The orange that would be stacked next: the one in hand, or else the oldest in the crates.
fn next_orange(stock: Stock) -> OrangeId? { stock.first(:held(:grocer)) else stock.first(:crated) }

// The grocer can reach an orange or a hollow whose middle shows in the picture, or that shows on
// either of the two front faces. A hole with fingers in it is in reach whatever is in front of it,
// since its display can't be turned.
pub fn is_in_reach(pile: Pile, quarter_turns: Int, place: Place) -> Bool {
  if pile.braces.get(place) == some(:fingers) { return true }
  (pile.fruit.has(place) or pile.is_hollow(place))
    and (shows_middle(pile, quarter_turns, place)
      or Side.all.any(side => is_in_view(pile, face_toward(side, quarter_turns), place)))
}

pub fn is_walled_in(pile: Pile, place: Place) -> Bool {
  claim result == every quarter_turns: i32 { not is_in_reach(pile, quarter_turns, place) }

  not [0, 1, 2, 3].any(quarter_turns => is_in_reach(pile, quarter_turns, place))
}

fn would_wall_in_wedge(pile: Pile, hole: Place) -> Bool {
  if not pile.is_hollow(hole) { return false }
  var plugged = copy pile
  plugged.stack(hole, 0)
  plugged.braces.any(
    (place, brace) => brace == :wedge
      and is_walled_in(plugged, place)
      and not is_walled_in(pile, place)
  )
}

// Each spot has one thing that's worth doing to it, so that a single click is enough.
pub fn move_at(stock: Stock, spot: Spot) -> Move {
  pile = stock.piles[spot.display]
  brace = pile.braces.get(spot.place)
  has_wedge = stock.wedges_left() > 0
  orange = stock.orange_at(spot) else {
    // Saving a shopper's hole matters more than keeping a wedge in reach.
    if brace != some(:fingers) and would_wall_in_wedge(pile, spot.place) { fail Refusal.walls_in }
    if next_orange(stock) is not none {
      return if brace is none { :stack } else { :plug }
    }

    if brace == some(:fingers) and has_wedge { return :wedge }
    fail Refusal.no_fruit
  }

  is_free = pile.load_on(spot.place) == 0
  if orange.is_spoiled() {
    if is_free or brace is not none or has_wedge { return :bin }
    fail Refusal.no_wedges
  }

  if brace is not none { return :unwedge }
  if not is_free {
    return if has_wedge { :wedge } else { fail Refusal.no_wedges }
  }

  if stock.first(:held(:grocer)) is not none {
    fail if are_crates_full(stock) { Refusal.all_full } else { Refusal.hands_full }
  }

  :lift
}

pub spec fn is_done(move: Move, before: Stock, after: Stock, spot: Spot) -> Bool {
  (was, now) = (before.id_at(spot), after.id_at(spot))
  brace = after.piles[spot.display].braces.get(spot.place)
  match move {
    :stack | :plug => was is none and now is not none and brace is none
    :wedge => now == was and brace == some(:wedge)
    :unwedge => now == was and brace is none
    :lift | :bin => was is not none and now is none
  }
}

spec fn may_move(move: Move, before: Orange, after: Orange, spot: Spot) -> Bool {
  (from, to) = (before.whereabouts, after.whereabouts)
  after.freshness == before.freshness and match move {
    :stack | :plug => from is :crated | :held(:grocer) and to == :stacked(spot)
    :lift => from == :stacked(spot) and to == :held(:grocer)
    :bin => from == :stacked(spot) and to == :discarded(:moldy) and before.freshness <= spotted
    :wedge | :unwedge => false
  }
}

pub fn make_move(edit stock: Stock, quarter_turns: Int, spot: Spot) -> Move {
  require spot.display < stock.piles.size
  claim if fails { identical(stock, old stock) }

  // No move of the grocer's own ever brings fruit down, or loses an orange from the ledger.
  claim stock.oranges.size == old stock.oranges.size
  claim every id, orange in stock.oranges {
    if orange.whereabouts == :discarded(:fell) { orange == (old stock).oranges[id] }
  }

  // A move does what its label says, to that spot, and disturbs no other orange.
  claim if succeeds { is_done(result, old stock, stock, spot) }
  claim every id, before in old stock.oranges {
    stock.oranges[id] == before or (succeeds and may_move(result, before, stock.oranges[id], spot))
  }

  claim if succeeds {
    is_in_reach((old stock).piles[spot.display], quarter_turns, spot.place)
  }

  // No orange leaves the crates ahead of one that was first delivered before it.
  claim every id, before in old stock.oranges {
    if before.whereabouts == :crated and stock.oranges[id] != before {
      every earlier in 0..id { (old stock).oranges[earlier].whereabouts != :crated }
    }
  }

  // A hole that fingers are in can be saved whenever there's fruit or a wedge.
  spec has_means = old stock.wedges_left() > 0
    or any orange in old stock.oranges { orange.whereabouts is :crated | :held(:grocer) }
  claim if has_means and (old stock).has_fingers_in(spot) {
    succeeds and not stock.has_fingers_in(spot)
  }

  claim every other: Spot {
    if stock.has_fingers_in(other) { (old stock).has_fingers_in(other) }
  }

  if not is_in_reach(stock.piles[spot.display], quarter_turns, spot.place) {
    fail Refusal.out_of_reach
  }

  move = move_at(stock, spot)
  match move {
    :stack | :plug => {
      id = next_orange(stock) else panic("there's no orange to stack")
      stock.stack(id, spot)
    }
    :wedge => stock.wedge(spot)
    :unwedge => _ = stock.release(spot)
    :lift => _ = take_out(edit stock, spot)
    :bin => {
      id = take_out(edit stock, spot)
      stock.discard(id, :moldy)
    }
  }

  move
}

// Takes an orange in hand, and leaves a wedge in its place if it was holding up others.
fn take_out(edit stock: Stock, spot: Spot) -> OrangeId {
  proved require stock.piles[spot.display].load_on(spot.place) == 0 or stock.can_wedge(spot)
  claim (old stock).id_at(spot) == result
    and is_moved(old stock.oranges, stock.oranges, result, :held(:grocer))
  claim every other: Spot {
    if stock.has_fingers_in(other) { (old stock).has_fingers_in(other) }
  }

  if stock.piles[spot.display].load_on(spot.place) > 0 {
    stock.wedge(spot)
    return stock.pull(spot, :grocer)
  }

  id = stock.pull(spot, :grocer)
  _ = stock.release(spot)
  id
}

pub fn are_crates_full(stock: Stock) -> Bool { stock.count(:crated) >= crate_room }

// The orange that a click on the crates would put back.
pub fn orange_to_put_back(stock: Stock) -> OrangeId {
  id = stock.first(:held(:grocer)) else fail Refusal.empty_hand
  if are_crates_full(stock) { fail Refusal.crates_full }
  id
}

// Whether an orange has gone from the grocer's hand to the crates, and no other has changed.
pub spec fn is_put_back(before: [Orange], after: [Orange]) -> Bool {
  any id, orange in before {
    orange.whereabouts == :held(:grocer) and is_moved(before, after, id, :crated)
  }
}
