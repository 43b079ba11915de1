// Counts how many cells forbid each channel. The work grows with the bans, and not with the
// channels.
import ./channels { Channel }
import ./hex { Cell }
import ./scenario { Scenario }

// This many cells forbid each channel from `first` up to the next band.
data Band { first: Int, count: Int }

pub type Tally { bands: List<Band> }

pub fn Tally.new(scenario: Scenario, cells: [Cell]) -> Tally {
  var changes = Map<Int, Int>.of_pairs([(1, 0)])
  for cell in cells {
    for span in scenario.needs[cell].forbidden.spans {
      changes.get_or_insert(span.first, 0) += 1
      changes.get_or_insert(span.last + 1, 0) -= 1
    }
  }

  var bands = List<Band>(), count = 0
  for first in changes.keys().sorted() {
    count += changes[first]
    bands.push(Band { first, count })
  }

  Tally { bands }
}

pub fn Tally.forbidding(self, channel: Channel) -> Int {
  @bands[@bands.partition_point(band => band.first <= channel) - 1].count
}
