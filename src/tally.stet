// Counts how many cells forbid each channel. The work grows with the bans, and not with the
// channels.
import ./channels { Channel }
import ./scenario { Need }

// This many cells forbid each channel from `first` up to the next band.
data Band { first: Int, count: Int }

pub type Tally { bands: List<Band> }

// Cells with no demand are left out, since their bans cost nothing.
pub fn Tally.new(needs: [Need]) -> Tally {
  var changes = Map<Int, Int>.of_pairs([(1, 0)])
  for need in needs {
    if need.demand == 0 { continue }
    for span in need.forbidden.spans {
      changes.get_or_insert(span.first, 0) += 1
      changes.get_or_insert(span.last + 1, 0) -= 1
    }
  }

  var bands = List<Band>(), count = 0
  for first in changes.keys().sorted() {
    count += changes[first]
    bands.push(Band { first, count })
  }

  Tally { bands }
}

pub fn Tally.forbidding(self, channel: Channel) -> Int {
  @bands[@bands.partition_point(band => band.first <= channel) - 1].count
}
