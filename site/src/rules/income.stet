// What the ledger says has come in, and the lemmas about it that prove a week's till right. This is
// all for claims, so it stays apart from the sums in tally.stet, which it checks.
import ./stock { Orange, keeps_the_past }

// What an orange has brought in, in cents.
pub spec fn paid_for(orange: Orange) -> Int {
  match orange.whereabouts {
    :sold(:shopper) => orange.grade().cents
    :sold(:juicer) => 5
    else => 0
  }
}

// Sales and juice together.
pub spec fn income(oranges: [Orange]) -> Int { oranges.sum(paid_for) }

pub proof fn income_is_sales_and_juice(oranges: [Orange]) {
  claim income(oranges)
    == oranges.sum(orange => if orange.whereabouts == :sold(:shopper) {
      orange.grade().cents
    } else {
      0
    }) + 5 * oranges.count(orange => orange.whereabouts == :sold(:juicer))

  if oranges.size > 0 { income_is_sales_and_juice(oranges[..oranges.size - 1]) }
}

// Whether each orange that `after` has sold was already sold in `before`.
pub spec fn sells_nothing(before: [Orange], after: [Orange]) -> Bool {
  every id, orange in after {
    if orange.whereabouts is :sold(_) { id < before.size and before[id] == orange }
  }
}

// Money that's come in never goes out again, and comes in only by a sale.
pub proof fn income_is_kept(before: [Orange], after: [Orange]) {
  require keeps_the_past(before, after)
  claim income(after) >= income(before)
  claim if sells_nothing(before, after) { income(after) == income(before) }

  if after.size > 0 {
    income_is_kept(before[..min(before.size, after.size - 1)], after[..after.size - 1])
  }
}

// Clearing a display brings in 5¢ for each of its sound oranges.
pub proof fn income_of_clearing(before: [Orange], after: [Orange], display: Size) {
  require after.size == before.size and every id, orange in before {
    is_juiced = orange.is_on(display) and not orange.is_spoiled()
    paid_for(after[id]) == paid_for(orange) + if is_juiced { 5 } else { 0 }
  }

  claim income(after)
    == income(before)
      + 5 * before.count(orange => orange.is_on(display) and not orange.is_spoiled())

  if after.size > 0 {
    income_of_clearing(before[..after.size - 1], after[..after.size - 1], display)
  }
}
