// The figures that the page shows, all counted from the ledger.
import ./fruit { Grade }
import ./stock { Orange, keeps_the_past }

// What the juicer pays for an orange, in cents.
pub const juice_price = 5

pub data Tally {
  crated: Int = 0,
  stacked: Int = 0,
  held: Int = 0,
  sold: Int = 0,
  discarded: Int = 0,
}

pub fn Tally.total(self) -> Int { @crated + @stacked + @held + @sold + @discarded }

pub fn tally(oranges: [Orange]) -> Tally {
  // Every orange is counted once, as crated, stacked, held, sold or discarded.
  claim result.total() == oranges.size
  claim result.crated == oranges.count(orange => orange.whereabouts is :crated)
  claim result.stacked == oranges.count(orange => orange.whereabouts is :stacked(_))
  claim result.held == oranges.count(orange => orange.whereabouts is :held(_))
  claim result.sold == oranges.count(orange => orange.whereabouts is :sold(_))

  var counts = Tally {}
  for orange in oranges {
    match orange.whereabouts {
      :crated => counts.crated += 1
      :stacked(_) => counts.stacked += 1
      :held(_) => counts.held += 1
      :sold(_) => counts.sold += 1
      :discarded(_) => counts.discarded += 1
    }
  }

  counts
}

pub fn sold_as(oranges: [Orange], grade: Grade) -> Size {
  oranges.count(orange => orange.whereabouts == :sold(:shopper) and orange.grade() == grade)
}

// What an orange has brought in, in cents.
pub spec fn paid_for(orange: Orange) -> Int {
  match orange.whereabouts {
    :sold(:shopper) => orange.grade().cents
    :sold(:juicer) => 5
    else => 0
  }
}

// Sales and juice together.
pub spec fn income(oranges: [Orange]) -> Int { oranges.sum(paid_for) }

pub proof fn income_is_sales_and_juice(oranges: [Orange]) {
  claim income(oranges)
    == oranges.sum(orange => if orange.whereabouts == :sold(:shopper) {
      orange.grade().cents
    } else {
      0
    }) + 5 * oranges.count(orange => orange.whereabouts == :sold(:juicer))

  if oranges.size > 0 { income_is_sales_and_juice(oranges[..oranges.size - 1]) }
}

// Whether each orange that `after` has sold was already sold in `before`.
pub spec fn sells_nothing(before: [Orange], after: [Orange]) -> Bool {
  every id, orange in after {
    if orange.whereabouts is :sold(_) { id < before.size and before[id] == orange }
  }
}

// Money that's come in never goes out again, and comes in only by a sale.
pub proof fn income_is_kept(before: [Orange], after: [Orange]) {
  require keeps_the_past(before, after)
  claim income(after) >= income(before)
  claim if sells_nothing(before, after) { income(after) == income(before) }

  if after.size > 0 {
    income_is_kept(before[..min(before.size, after.size - 1)], after[..after.size - 1])
  }
}

// Clearing a display brings in 5¢ for each of its sound oranges.
pub proof fn income_of_clearing(before: [Orange], after: [Orange], display: Size) {
  require after.size == before.size and every id, orange in before {
    is_juiced = orange.is_on(display) and not orange.is_spoiled()
    paid_for(after[id]) == paid_for(orange) + if is_juiced { 5 } else { 0 }
  }

  claim income(after)
    == income(before)
      + 5 * before.count(orange => orange.is_on(display) and not orange.is_spoiled())

  if after.size > 0 {
    income_of_clearing(before[..after.size - 1], after[..after.size - 1], display)
  }
}

// What the shoppers have paid, in cents.
pub fn takings(oranges: [Orange]) -> Int {
  oranges.sum(orange => if orange.whereabouts == :sold(:shopper) {
    orange.grade().cents
  } else {
    0
  })
}

// What the juicer has paid, in cents.
pub fn juice_takings(oranges: [Orange]) -> Int {
  juice_price * oranges.count(orange => orange.whereabouts == :sold(:juicer))
}

// The fruit on one display. A spotted or moldy orange counts as spoiled, and not as tired too.
pub data Census { prime: Int = 0, good: Int = 0, tired: Int = 0, spoiled: Int = 0 }

pub fn census(oranges: [Orange], display: Size) -> Census {
  var counts = Census {}
  for orange in oranges {
    if not orange.is_on(display) { continue }
    match orange.grade() {
      :prime => counts.prime += 1
      :good => counts.good += 1
      :tired if not orange.is_spoiled() => counts.tired += 1
      :tired | :moldy => counts.spoiled += 1
    }
  }

  counts
}

// What clearing a display would fetch, in cents.
pub fn juice_offer(oranges: [Orange], display: Size) -> Int {
  juice_price * oranges.count(orange => orange.is_on(display) and not orange.is_spoiled())
}
