// One display's fruit, and the rule that keeps it standing.
import ./place { Place, Width, places }

// An orange's number in the ledger, which it keeps for a single day or for a whole week.
pub type OrangeId = Size

// A brace does an orange's job in its place. A wedge stays until it's taken out, and fingers only
// until their owner lets go.
pub type Brace = wedge | fingers

pub type Pile {
  pub readonly width: Width,
  pub readonly fruit: Map<Place, OrangeId> = Map(),
  pub readonly braces: Map<Place, Brace> = Map(),
}
  // Nothing hangs in the air: every orange and brace has all of its supports filled or braced.
  claim every place: Place {
    if @is_firm(place) { place.fits(@width) and @is_supported(place) }
  }
  // Fingers are only ever in a hole.
  claim every place, brace in @braces { brace == :wedge or not @fruit.has(place) }

pub fn Pile.new(width: Width) -> Pile { Pile { width } }

pub fn Pile.is_firm(self, place: Place) -> Bool { @fruit.has(place) or @braces.has(place) }

pub fn Pile.is_supported(self, place: Place) -> Bool {
  if place.layer == 0 { return true }
  [a, b, c, d] = place.supports()
  @is_firm(a) and @is_firm(b) and @is_firm(c) and @is_firm(d)
}

// Whether an orange could be put here. A braced hole is a hollow too.
pub fn Pile.is_hollow(self, place: Place) -> Bool {
  place.fits(@width) and @is_supported(place) and not @fruit.has(place)
}

pub fn Pile.hollows(self) -> List<Place> { places(@width).filter(place => @is_hollow(place)) }

// How many oranges would fall if this place gave way.
pub fn Pile.load_on(self, place: Place) -> Size {
  @fruit.count((upper, _) => upper.rests_on(place))
}

// Whether fingers in this place are all that's keeping some fruit up.
pub fn Pile.is_teetering_on(self, place: Place) -> Bool {
  @braces.get(place) == some(:fingers) and @load_on(place) > 0
}

pub fn Pile.wedges(self) -> Size { @braces.count((_, brace) => brace == :wedge) }

// The number of layers up to the highest orange.
pub fn Pile.height(self) -> Int { @fruit.keys().map(place => place.layer + 1).max() else 0 }

// Puts an orange in a hollow, where it takes over from any brace.
pub fn Pile.stack(edit self, place: Place, orange: OrangeId) {
  proved require @is_hollow(place)

  @fruit[place] = orange
  _ = @braces.swap_remove(place)
}

// Wedges a place that's already filled or braced.
pub fn Pile.wedge(edit self, place: Place) {
  proved require @is_firm(place)

  @braces[place] = :wedge
}

// Slides an orange out. Unless its place has a brace already, fingers hold the gap open.
pub fn Pile.pull(edit self, place: Place) -> OrangeId {
  proved require @fruit.has(place)

  if not @braces.has(place) { @braces[place] = :fingers }
  @fruit.swap_remove(place) else panic("there's no orange to pull")
}

// Takes a place's brace away, and returns the oranges that fall, by where they were.
pub fn Pile.release(edit self, gap: Place) -> Map<Place, OrangeId> {
  // A collapse follows the supports exactly. An orange stays if all of its supports stay, and
  // otherwise it falls. The same goes for the other braces.
  claim every place: Place {
    @fruit.get(place) == if @is_supported(place) { (old @fruit).get(place) } else { none }
  }

  claim every place: Place {
    result.get(place) == if @is_supported(place) { none } else { (old @fruit).get(place) }
  }

  claim every place: Place {
    stays = place != gap and @is_supported(place)
    @braces.get(place) == if stays { (old @braces).get(place) } else { none }
  }

  // A hole never harms the fruit beside it or below it, and one that was plugged harms nothing.
  claim every place: Place {
    if result.has(place) { place.layer > gap.layer }
  }

  claim every place: Place {
    if (old @fruit).has(gap) { not result.has(place) }
  }

  // The load that the page warns of is just what falls.
  claim if not (old @fruit).has(gap) { result.size == (old self).load_on(gap) }
  claim @width == old @width
  claim @wedges() <= old @wedges()

  _ = @braces.swap_remove(gap)
  if @fruit.has(gap) { return Map() }

  // One pass is enough, since a place rests on the gap just when one of its supports is the gap or
  // rests on it.
  prove every place: Place {
    place.rests_on(gap)
      == (place.layer > 0 and place.supports().any(below => below == gap or below.rests_on(gap)))
  }

  fallen = @fruit.filter((place, _) => place.rests_on(gap))
  @fruit.retain((place, _) => not place.rests_on(gap))
  @braces.retain((place, _) => not place.rests_on(gap))
  fallen
}

// A pile as it's saved. The order of its fruit is kept, since that settles a shopper's ties.
pub data SavedPile { width: Width, fruit: Map<Place, OrangeId>, braces: Map<Place, Brace> }

fn SavedPile.holds_up(self, place: Place) -> Bool {
  place.fits(@width)
    and (place.layer == 0 or place.supports().all(below => @fruit.has(below) or @braces.has(below)))
}

pub Pile is StandIn {
  fn stand_in(self) -> SavedPile { SavedPile { width: @width, fruit: @fruit, braces: @braces } }

  fn from_stand_in(take saved: SavedPile) -> Pile? {
    is_sound = saved.fruit.all((place, _) => saved.holds_up(place))
      and saved.braces.all((place, _) => saved.holds_up(place))
      and saved.braces.all((place, brace) => brace == :wedge or not saved.fruit.has(place))
    if not is_sound { return none }
    Pile { width: saved.width, fruit: saved.fruit, braces: saved.braces }
  }
}

// No real pile is refused or changed by being saved.
pub proof fn pile_reads_back(pile: Pile) {
  claim identical(Pile.from_stand_in(pile.stand_in()), some(pile))
}
