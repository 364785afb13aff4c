// One shopper's visit to a display: the hovering, the theft, and the moment of letting go.
import ./choice { Gaze }
import ./fruit { Grade }
import ./pile { OrangeId }
import ./place { Place }
import ./sight { Side, face_toward }
import ./stock { Spot, Stock }

// A shopper's hand hovers for `warning` ticks, and their fingers brace the hole for `grip` more.
pub table Shopper | title: Str          | warning: Int | grip: Int | wants: Int | eye_level: Int {
  regular         | "a regular"         | 18           | 24        | 2          | 6
  granny          | "somebody's granny" | 26           | 32        | 3          | 6
  commuter        | "a commuter"        | 11           | 15        | 1          | 6
  child           | "a small child"     | 15           | 20        | 1          | 1
}

pub const walking_ticks = 9
pub const snatching_ticks = 3
pub const bagging_ticks = 6

pub data Pick { place: Place, orange: OrangeId }
pub type Mood = pleased | let_down | disgusted

pub type Stage =
  | arriving
  | browsing
  | hovering(Pick)
  | gripping(Pick)
  | bagging(Pick)
  | leaving(Mood)
  | gone

// `elapsed` counts the ticks since the stage began.
pub data Visit {
  shopper: Shopper,
  display: Size,
  side: Side,
  whim: u16,
  stage: Stage = :arriving,
  elapsed: Int = 0,
  bought: Int = 0,
}

// What came of one tick of a visit.
pub type Deed = snatched | let_go(Pick) | paid(Grade) | recoiled

pub fn Visit.gaze(self, quarter_turns: Int) -> Gaze {
  face = face_toward(@side, quarter_turns)
  Gaze { display: @display, face, eye_level: @shopper.eye_level, whim: @whim +% u16.wrap(@bought) }
}

pub fn Visit.spot(self, pick: Pick) -> Spot { Spot { display: @display, place: pick.place } }

// The orange that the shopper has pulled out, and hasn't yet paid for.
pub spec fn Visit.in_hand(self) -> OrangeId? {
  match @stage {
    :gripping(pick) | :bagging(pick) => pick.orange
    else => none
  }
}

pub spec fn Visit.is_gripping(self, spot: Spot) -> Bool {
  @stage is :gripping(pick) and @spot(pick) == spot
}

// Whether this tick ends a full warning over the spot, which is still the shopper's choice.
pub spec fn Visit.is_due_to_pull(self, stock: Stock, quarter_turns: Int, spot: Spot) -> Bool {
  @stage is :hovering(pick)
    and @spot(pick) == spot
    and @elapsed + 1 >= @shopper.warning
    and @gaze(quarter_turns).choose(stock) == spot.place
}

fn Visit.begin(edit self, stage: Stage) {
  @stage = stage
  @elapsed = 0
}

// Moves the visit on by one tick. A shopper who lets go leaves their fingers' brace for the caller
// to release, since the shop keeps a record of what falls.
pub fn Visit.advance(edit self, edit stock: Stock, quarter_turns: Int, is_open: Bool) -> Deed? {
  require @display < stock.piles.size
  proved require if @in_hand() is some(id) { stock.is_ready_to_sell(id) }

  // The orange that's taken is the shopper's choice at that very moment, and their hand has hovered
  // over it for the whole warning.
  claim before Stock.pull(now, spot, _) {
    is_open and identical(now, old stock) and (old self).is_due_to_pull(now, quarter_turns, spot)
  }

  // The count starts over whenever the stage does, as when the hand moves to another orange.
  claim @elapsed == if @stage == old @stage { old @elapsed + 1 } else { 0 }

  // New fingers are this shopper's. Those that they no longer hold there are left to be released.
  claim every spot: Spot {
    if stock.has_fingers_in(spot) and not @is_gripping(spot) {
      (old stock).has_fingers_in(spot)
        and if (old self).is_gripping(spot) {
          result is some(:let_go(pick)) and @spot(pick) == spot
        }
    }
  }

  // A shopper lets go only of their own fingers, and early only if those are holding up no fruit.
  claim if result is some(:let_go(pick)) {
    (old self).is_gripping(@spot(pick))
      and stock.has_fingers_in(@spot(pick))
      and (old @elapsed + 1 >= @shopper.grip or stock.piles[@display].load_on(pick.place) == 0)
  }

  @elapsed += 1
  match @stage {
    :arriving if @elapsed >= walking_ticks => @look(edit stock, quarter_turns, is_open)
    :browsing | :hovering(_) => @look(edit stock, quarter_turns, is_open)
    :gripping(pick) => @grip(stock, pick)
    :bagging(pick) if @elapsed >= bagging_ticks => @pay(edit stock, pick)
    :leaving(_) if @elapsed >= walking_ticks => {
      @begin(:gone)
      none
    }
    else => none
  }
}

// A shopper looks again at every tick, and their warning starts over if they change their mind.
fn Visit.look(edit self, edit stock: Stock, quarter_turns: Int, is_open: Bool) -> Deed? {
  gaze = @gaze(quarter_turns)
  if is_open and gaze.sees_mold(stock) {
    @begin(:leaving(:disgusted))
    return :recoiled
  }

  choice = if is_open { gaze.choose(stock) } else { none }
  place = choice else {
    @begin(:leaving(if @bought > 0 { :pleased } else { :let_down }))
    return none
  }

  spot = Spot { display: @display, place }
  pick = Pick { place, orange: stock.id_at(spot) else panic("a shopper chose an empty place") }
  if @stage != :hovering(pick) { @begin(:hovering(pick)) }
  if @elapsed < @shopper.warning { return none }

  _ = stock.pull(spot, :shopper)
  @begin(:gripping(pick))
  :snatched
}

// The fingers come out when their time is up, or as soon as the orange is clear and they aren't
// needed.
fn Visit.grip(edit self, stock: Stock, pick: Pick) -> Deed? {
  if @elapsed < snatching_ticks { return none }
  pile = stock.piles[@display]
  if pile.is_teetering_on(pick.place) and @elapsed < @shopper.grip { return none }

  @begin(:bagging(pick))
  if pile.braces.get(pick.place) == some(:fingers) { :let_go(pick) } else { none }
}

fn Visit.pay(edit self, edit stock: Stock, pick: Pick) -> Deed? {
  proved require stock.is_ready_to_sell(pick.orange)

  stock.sell(pick.orange)
  @bought += 1
  @begin(if @bought < @shopper.wants { :browsing } else { :leaving(:pleased) })
  :paid(stock.oranges[pick.orange].grade())
}
