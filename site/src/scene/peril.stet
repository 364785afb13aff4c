// Which oranges are about to lose their footing, so that the picture can make them tremble.
import ../rules/pile { Pile }
import ../rules/place { Place }
import ../rules/visit { Visit }

// An orange is `threatened` while a hand hovers over one that it rests on, and `teetering` once
// only fingers are holding it up.
pub type Peril = safe | threatened | teetering

// `visits` are those to this pile's display.
pub fn peril_of(place: Place, pile: Pile, visits: [Visit]) -> Peril {
  if pile.braces.any((gap, brace) => brace == :fingers and place.rests_on(gap)) {
    return :teetering
  }

  is_threatened = visits.any(visit => {
    visit.stage is :hovering(pick)
      and not pile.braces.has(pick.place)
      and place.rests_on(pick.place)
  })

  if is_threatened { :threatened } else { :safe }
}
