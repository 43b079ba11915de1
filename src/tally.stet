// Counts how many cells forbid each channel. The work grows with the bans, and not with the
// channels.
import ./channels { Channel, Span }
import ./hex { Cell }
import ./scenario { Scenario }

// This many cells forbid each channel of the span.
data Band { span: Span, count: Int }

// The bands are in order, and cover every channel.
pub type Tally { cell_count: Size, bands: List<Band> }

pub fn Tally.new(scenario: Scenario, cells: [Cell]) -> Tally {
  var changes = Map<Int, Int>.of_pairs([(1, 0), (scenario.channel_count + 1, 0)])
  for cell in cells {
    for span in scenario.needs[cell].forbidden.spans {
      changes.get_or_insert(span.first, 0) += 1
      changes.get_or_insert(span.last + 1, 0) -= 1
    }
  }

  edges = changes.keys().sorted()
  var bands = List<Band>(), count = 0
  for index in 1..edges.size {
    first = edges[index - 1]
    count += changes[first]
    bands.push(Band { span: Span { first, last: edges[index] - 1 }, count })
  }

  Tally { cell_count: cells.size, bands }
}

pub fn Tally.forbidding(self, channel: Channel) -> Int {
  @bands[@bands.partition_point(band => band.span.last < channel)].count
}

// Returns the number of channels that at least one of the cells allows.
pub fn Tally.usable_count(self) -> Int {
  usable = @bands.filter(band => band.count < @cell_count)
  usable.sum(band => band.span.last - band.span.first + 1)
}

// Returns up to `limit` channels, starting with those that the fewest cells forbid. Among equals,
// the lowest come first.
pub fn Tally.least_forbidden(self, limit: Int) -> List<Channel> {
  var channels = List<Channel>()
  for band in @bands.sorted_by(band => band.count) {
    for channel in band.span.first..=band.span.last {
      if channels.size == limit { return channels }
      channels.push(channel)
    }
  }

  channels
}
