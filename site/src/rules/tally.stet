// The figures that the page shows, all counted from the ledger.
import ./fruit { Grade }
import ./stock { Orange }

pub data Tally {
  crated: Int = 0,
  stacked: Int = 0,
  held: Int = 0,
  sold: Int = 0,
  discarded: Int = 0,
}

pub fn Tally.total(self) -> Int { @crated + @stacked + @held + @sold + @discarded }

pub fn tally(oranges: [Orange]) -> Tally {
  // Every orange is counted once, as crated, stacked, held, sold or discarded.
  claim result.total() == oranges.size
  claim result.crated == oranges.count(orange => orange.whereabouts is :crated)
  claim result.stacked == oranges.count(orange => orange.whereabouts is :stacked(_))
  claim result.held == oranges.count(orange => orange.whereabouts is :held(_))
  claim result.sold == oranges.count(orange => orange.whereabouts is :sold)

  var counts = Tally {}
  for orange in oranges {
    match orange.whereabouts {
      :crated => counts.crated += 1
      :stacked(_) => counts.stacked += 1
      :held(_) => counts.held += 1
      :sold => counts.sold += 1
      :discarded(_) => counts.discarded += 1
    }
  }

  counts
}

pub fn sold_as(oranges: [Orange], grade: Grade) -> Size {
  oranges.count(orange => orange.whereabouts == :sold and orange.grade() == grade)
}

// The day's takings, in cents.
pub fn takings(oranges: [Orange]) -> Int {
  oranges.sum(orange => if orange.whereabouts == :sold { orange.grade().cents } else { 0 })
}
