// Counts and sums from the ledger, for the page and for a week's receipts.
import ./fruit { Grade }
import ./stock { Orange }

// What the juicer pays for an orange, in cents.
pub const juice_price = 5

pub data Tally {
  crated: Int = 0,
  stacked: Int = 0,
  held: Int = 0,
  sold: Int = 0,
  discarded: Int = 0,
}

pub fn Tally.total(self) -> Int { @crated + @stacked + @held + @sold + @discarded }

pub fn tally(oranges: [Orange]) -> Tally {
  // Every orange is counted once, as crated, stacked, held, sold or discarded.
  claim result.total() == oranges.size
  claim result.crated == oranges.count(orange => orange.whereabouts is :crated)
  claim result.stacked == oranges.count(orange => orange.whereabouts is :stacked(_))
  claim result.held == oranges.count(orange => orange.whereabouts is :held(_))
  claim result.sold == oranges.count(orange => orange.whereabouts is :sold(_))

  var counts = Tally {}
  for orange in oranges {
    match orange.whereabouts {
      :crated => counts.crated += 1
      :stacked(_) => counts.stacked += 1
      :held(_) => counts.held += 1
      :sold(_) => counts.sold += 1
      :discarded(_) => counts.discarded += 1
    }
  }

  counts
}

pub fn sold_as(oranges: [Orange], grade: Grade) -> Size {
  oranges.count(orange => orange.whereabouts == :sold(:shopper) and orange.grade() == grade)
}

// What the shoppers have paid, in cents.
pub fn takings(oranges: [Orange]) -> Int {
  oranges.sum(orange => if orange.whereabouts == :sold(:shopper) {
    orange.grade().cents
  } else {
    0
  })
}

// What the juicer has paid, in cents.
pub fn juice_takings(oranges: [Orange]) -> Int {
  juice_price * oranges.count(orange => orange.whereabouts == :sold(:juicer))
}

// The fruit on one display. A spotted or moldy orange counts as spoiled, and not as tired too.
pub data Census { prime: Int = 0, good: Int = 0, tired: Int = 0, spoiled: Int = 0 }

pub fn census(oranges: [Orange], display: Size) -> Census {
  var counts = Census {}
  for orange in oranges {
    if not orange.is_on(display) { continue }
    match orange.grade() {
      :prime => counts.prime += 1
      :good => counts.good += 1
      :tired if not orange.is_spoiled() => counts.tired += 1
      :tired | :moldy => counts.spoiled += 1
    }
  }

  counts
}

// What clearing a display would fetch, in cents.
pub fn juice_offer(oranges: [Orange], display: Size) -> Int {
  juice_price * oranges.count(orange => orange.is_on(display) and not orange.is_spoiled())
}
