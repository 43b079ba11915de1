// What the user asks for: the cells, their demand and the rules about channels.
import ./hex { Cell, Count, Positive, max_number }
import ./lattice { Lattice }

pub type Channel = Positive

// The channels from `first` to `last`, including both.
pub data Span { first: Channel, last: Channel }

pub spec fn is_in(number: Int, spans: [Span]) -> Bool {
  any span in spans { span.first <= number <= span.last }
}

pub data Need { demand: Count, forbidden: List<Span> = [] }

pub fn Need.forbids(self, channel: Channel) -> Bool {
  @forbidden.any(span => span.first <= channel <= span.last)
}

// Returns the lowest number from `start` on that isn't forbidden. It may be past the last channel.
pub fn Need.first_allowed(self, start: Int) -> Int {
  claim result >= start and not is_in(result, @forbidden)
  claim every skipped in start..result { is_in(skipped, @forbidden) }

  var number = start
  while @forbidden.first_where(span => span.first <= number <= span.last) is some(span) {
    decreases max_number - number

    number = span.last + 1
  }

  number
}

pub data Pin { cell: Cell, channel: Channel, line_number: Int }

pub data Scenario {
  channel_count: Positive,  // The channels are numbered from 1.
  reuse: Positive,          // Cells that share a channel are at least this many steps apart.
  needs: Map<Cell, Need>,   // This has every cell on the map.
  pins: List<Pin> = [],
  lattice: Lattice? = none,  // If this is none, the planner finds one.
}

// Something that's wrong with a scenario. It has no line number if no one line is to blame.
pub data Mistake { line_number: Int?, message: Text }

pub fn Mistake.describe(self) -> Text {
  if @line_number is some(number) { "line {number}: {@message}" } else { @message }
}
