// A day in the shop, one tick at a time.
import random { Rng }
import ./days { Day, Plan }
import ./fruit { Grade, ticks_a_second }
import ./grocer { Move, Refusal, is_done, is_in_reach, is_put_back, make_move, orange_to_put_back }
import ./mold { spread_mold }
import ./pile { OrangeId, Pile }
import ./place { Place, Width }
import ./sight { Side }
import ./stock { Orange, Spot, Stock, are_touching, keeps_the_past }
import ./supply { deliver_crate, opening_stock }
import ./visit { Deed, Pick, Shopper, Visit }

// All that it takes to show a collapse again.
pub data Avalanche {
  tick: Int,
  culprit: Visit,
  pick: Pick,
  quarter_turns: Int,
  // The pile just before the fingers came out, and just after.
  teetering: Pile,
  standing: Pile,
  fallen: Map<Place, OrangeId>,
  oranges: List<Orange>,
}

// What the page may want to show or sound.
pub type Event =
  | delivery(thrown_out: Int)
  | unpaid_delivery
  | theft
  | sale(Visit, Grade)
  | disgust(Visit)
  | collapse(Avalanche)
  | closing_bell

// What the player may ask for, on a single day or in a week.
pub type Request = act(Spot) | put_back | turn(display: Size, toward: Side)

pub data Display { quarter_turns: Int = 0, interest: Int = 0 }

pub type Shop {
  pub readonly plan: Plan,
  pub readonly stock: Stock,
  pub readonly displays: List<Display>,
  pub rng: Rng,
  pub readonly visits: List<Visit> = [],
  pub readonly tick: Int = 0,
  pub readonly put_off: Int = 0,
  pub readonly best_avalanche: Avalanche? = none,
}
  claim @displays.size == @stock.piles.size
  claim every visit in @visits { visit.display < @displays.size }
  // Each orange in a shopper's hand is sound, and belongs to just one visit.
  claim every visit in @visits {
    if visit.in_hand() is some(id) { @stock.is_ready_to_sell(id) }
  }
  claim every id, orange in @stock.oranges {
    if orange.whereabouts == :held(:shopper) {
      any visit in @visits { visit.in_hand() == id }
    }
  }
  claim every i, one in @visits {
    every j, other in @visits {
      i == j or one.in_hand() is none or one.in_hand() != other.in_hand()
    }
  }
  // Fingers never outlast their owner's grip, and that never outlasts its time.
  claim every spot: Spot {
    if @stock.has_fingers_in(spot) {
      any visit in @visits { visit.is_gripping(spot) }
    }
  }
  claim every visit in @visits {
    if visit.stage is :gripping(_) { visit.elapsed < visit.shopper.grip }
  }
  claim every method { keeps_the_past(old @stock.oranges, @stock.oranges) }

pub fn Shop.new(day: Day, seed: Int) -> Shop {
  plan = day.plan()
  var rng = random.new(seed)
  stock = opening_stock(plan, edit rng)
  Shop.at_opening(plan, stock, List.filled(stock.piles.size, 0), rng)
}

// A shop that's about to open, with its displays turned like this, and shoppers on their way.
pub fn Shop.at_opening(
  take plan: Plan,
  take stock: Stock,
  quarter_turns: [Int],
  take rng: Rng,
) -> Shop {
  proved require stock.is_untouched()

  displays = List.filled_by(stock.piles.size, index => Display {
    quarter_turns: quarter_turns[index],
    interest: head_start(plan, index),
  })

  Shop { plan, stock, displays, rng }
}

// Somebody is already on their way to each display, one a little behind another.
fn head_start(plan: Plan, display: Size) -> Int { plan.reluctance - 240 - 150 * display }

pub fn Shop.closing_tick(self) -> Int { @plan.seconds * ticks_a_second }
pub fn Shop.is_open(self) -> Bool { @tick < @closing_tick() }

// After the bell, those who already have a hand in a pile still finish and pay.
pub fn Shop.is_over(self) -> Bool { not @is_open() and @visits.is_empty() }

pub fn Shop.ticks_until_crate(self) -> Int? {
  between = @plan.seconds_between_crates * ticks_a_second
  wait = between - @tick % between
  if @tick + wait < @closing_tick() { wait } else { none }
}

pub fn Shop.can_reach(self, spot: Spot) -> Bool {
  is_in_reach(@stock.piles[spot.display], @displays[spot.display].quarter_turns, spot.place)
}

// The player's click on a spot.
pub fn Shop.act(edit self, spot: Spot) -> Move {
  claim if fails { identical(self, old self) } else { is_done(result, old @stock, @stock, spot) }
  claim identical(self, Shop { ..old self, stock: @stock })

  make_move(edit @stock, @displays[spot.display].quarter_turns, spot)
}

// Puts the orange in the grocer's hand back in the crates.
pub fn Shop.put_back(edit self) {
  spec is_holding = any orange in old @stock.oranges { orange.whereabouts == :held(:grocer) }
  claim succeeds == (is_holding and old @stock.count(:crated) < 36)
  claim if fails {
    identical(self, old self)
  } else {
    is_put_back(old @stock.oranges, @stock.oranges)
  }

  // It can't be used to freshen fruit, or to keep more than three crates of it.
  claim every id, before in old @stock.oranges { @stock.oranges[id].freshness <= before.freshness }
  claim if succeeds { @stock.count(:crated) <= 36 }

  // It disturbs no pile, wedge or shopper.
  claim identical(@stock.piles, old @stock.piles)
  claim identical(self, Shop { ..old self, stock: @stock })

  id = orange_to_put_back(@stock)
  @stock.put_back(id)
}

// Turns a display a quarter of the way round, so that its front moves toward this side.
pub fn Shop.turn(edit self, display: Size, toward: Side) {
  claim fails == any place: Place { (old @stock).has_fingers_in(Spot { display, place }) }
  claim identical(self, Shop { ..old self, displays: @displays })
  claim every other, before in old @displays {
    step = if fails or other != display { 0 } else if toward == :left { 1 } else { -1 }
    @displays[other].quarter_turns == before.quarter_turns + step
  }

  if @stock.piles[display].braces.any((_, brace) => brace == :fingers) { fail Refusal.hand_in_pile }

  @displays[display].quarter_turns += if toward == :left { 1 } else { -1 }
}

// Does what the player asks, or fails with a Refusal. Only acting on a spot has a move to return.
pub fn Shop.grant(edit self, request: Request) -> Move? {
  claim if fails { identical(self, old self) }
  claim if succeeds and request is :act(spot) {
    result is some(move) and is_done(move, old @stock, @stock, spot)
  }

  match request {
    :act(spot) => return @act(spot)
    :put_back => @put_back()
    :turn(display, toward) => @turn(display, toward)
  }

  none
}

pub fn Shop.take_crate(edit self) { _ = deliver_crate(edit @stock, edit @rng) }

pub fn Shop.add_display(edit self, width: Width) {
  @displays.push(Display { interest: head_start(@plan, @displays.size) })
  @plan.widths.push(width)
  @stock.add_pile(width)
}

pub fn Shop.clear(edit self, display: Size) { @stock.clear(display) }

fn Shop.best_fall(self) -> Size { @best_avalanche?.fallen.size else 0 }

// An avalanche doesn't outdo the one that's kept for the replay, and records its display's turn.
spec fn Shop.accounts_for(self, avalanche: Avalanche) -> Bool {
  avalanche.fallen.size <= @best_fall()
    and avalanche.culprit.display < @displays.size
    and avalanche.quarter_turns == @displays[avalanche.culprit.display].quarter_turns
}

// The interest that a pile gathers in a tick. Each layer adds more than the one below it.
pub fn pull_of(height: Int) -> Int { height * (height + 1) / 2 }

// A week may miss a delivery, and ages its fruit on only some ticks.
pub fn Shop.advance(edit self, takes_delivery: Bool = true, is_aging: Bool = true) -> List<Event> {
  // An orange is pulled only before the bell, by a shopper whose warning over it has run out. It's
  // their choice at that moment, from the face that their own display has turned to them.
  claim before Stock.pull(stock, spot, _) {
    old @tick + 1 < old @closing_tick() and any visit in old @visits {
      visit.is_due_to_pull(stock, (old self).displays[visit.display].quarter_turns, spot)
    }
  }

  // A crate comes just when one is due and wanted.
  spec is_delivered = takes_delivery and old @ticks_until_crate() == 1
  claim @stock.oranges.size == old @stock.oranges.size + if is_delivered { 12 } else { 0 }

  // Time never takes a wedge away from under the fruit. Only fingers come out by themselves.
  claim before Stock.release(stock, gap) { stock.has_fingers_in(gap) }

  // An orange ages by a tick at most, unless it touches one that's moldy or has just turned so.
  claim every id, before in old @stock.oranges {
    @stock.oranges[id].freshness >= before.freshness - 1
      or any source in old @stock.oranges { source.freshness <= 1 and are_touching(source, before) }
  }

  claim every event in result {
    if event is :collapse(avalanche) { @accounts_for(avalanche) }
  }

  claim identical(@best_avalanche, old @best_avalanche)
    or (@best_fall() > old @best_fall() and any event in result {
      event is :collapse(avalanche) and identical(@best_avalanche, some(avalanche))
    })

  var events = List<Event>()
  if takes_delivery and @ticks_until_crate() == 1 {
    events.push(:delivery(deliver_crate(edit @stock, edit @rng)))
  }

  @tick += 1
  if @tick == @closing_tick() { events.push(:closing_bell) }

  @stock.ripen(if is_aging { 1 } else { 0 })
  spread_mold(edit @stock, @plan.heat, edit @rng)
  for index in 0..@visits.size {
    // Each visit moves on once, so those that are still to come are as they were.
    invariant @visits.size == old @visits.size
      and every later in index..@visits.size { @visits[later] == (old @visits)[later] }
    invariant @tick == old @tick + 1 and identical(@plan, old @plan) and @displays == old @displays

    // The best avalanche only grows, so it keeps up with this tick's earlier ones.
    invariant every event in events {
      if event is :collapse(avalanche) { @accounts_for(avalanche) }
    }

    if @advance_visit(index) is some(event) { events.push(event) }
  }

  @visits.retain(visit => visit.stage != :gone)
  if @is_open() {
    for display in 0..@displays.size { @attract_shopper(display) }
  }

  events
}

fn Shop.advance_visit(edit self, index: Size) -> Event? {
  require index < @visits.size
  spec visit = old @visits[index]
  claim before Stock.pull(stock, spot, _) {
    old @is_open()
      and visit.is_due_to_pull(stock, (old self).displays[visit.display].quarter_turns, spot)
  }

  claim before Stock.release(stock, gap) { stock.has_fingers_in(gap) }
  claim @tick == old @tick and identical(@plan, old @plan) and @displays == old @displays
  claim @visits == (old @visits).with_item_at(index, @visits[index])
  claim @best_fall() >= old @best_fall()
  claim if result is some(:collapse(avalanche)) { @accounts_for(avalanche) }

  quarter_turns = @displays[@visits[index].display].quarter_turns
  is_open = @is_open()
  deed = try @visits[index].advance(edit @stock, quarter_turns, is_open)
  match deed {
    :snatched => :theft
    :paid(grade) => :sale(@visits[index], grade)
    :let_go(pick) => {
      avalanche = try let_go(edit @stock, @visits[index], pick, quarter_turns, @tick)

      // The best avalanche is the one that drops the most fruit, and the earlier one of a tie.
      if avalanche.fallen.size > @best_fall() { @best_avalanche = avalanche }

      :collapse(avalanche)
    }
    :recoiled => {
      @put_off += 1
      :disgust(@visits[index])
    }
  }
}

// Takes the culprit's fingers out, and returns the avalanche if anything falls.
fn let_go(
  edit stock: Stock,
  culprit: Visit,
  pick: Pick,
  quarter_turns: Int,
  tick: Int,
) -> Avalanche? {
  teetering = stock.piles[culprit.display]
  fallen = stock.release(culprit.spot(pick))
  if fallen.is_empty() { return none }

  standing = stock.piles[culprit.display]
  Avalanche {
    tick,
    culprit,
    pick,
    quarter_turns,
    teetering,
    standing,
    fallen,
    oranges: stock.oranges,
  }
}

// A display has room for one shopper on each side. Another waits, but no queue forms behind them.
fn Shop.attract_shopper(edit self, display: Size) {
  gathered = @displays[display].interest + pull_of(@stock.piles[display].height())
  @displays[display].interest = min(gathered, @plan.reluctance)
  if gathered < @plan.reluctance { return }

  free = Side.all.filter(
    side => not @visits.any(visit => visit.display == display and visit.side == side)
  )
  side = @rng.choice(free) else return
  shopper = @rng.choice(@plan.crowd) else return
  whim = u16.wrap(@rng.next())
  @admit(shopper, display, side, whim)
}

pub fn Shop.admit(edit self, shopper: Shopper, display: Size, side: Side, whim: u16) {
  require display < @displays.size

  @visits.push(Visit { shopper, display, side, whim })
  @displays[display].interest = 0
}
