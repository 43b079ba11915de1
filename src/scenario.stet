// What the user asks for: the cells, their demand and the rules about channels.
import ./channels { Channel, ChannelSet }
import ./hex { Cell, Count, Positive }
import ./lattice { Lattice }

pub data Need { demand: Count, forbidden: ChannelSet = ChannelSet() }

pub data Pin { cell: Cell, channel: Channel, line_number: Int }

pub data Scenario {
  channel_count: Positive,  // The channels are numbered from 1.
  reuse: Positive,          // Cells that share a channel are at least this many steps apart.
  needs: Map<Cell, Need>,   // This has every cell on the map.
  pins: List<Pin> = [],
  held: Set<Cell> = Set(),   // A re-plan doesn't move these cells' on-air channels.
  lattice: Lattice? = none,  // If this is none, the planner finds one.
}

// The plan that's on the air, which may break any rule of today's scenario.
pub type Air = Set<(Cell, Channel)>

// Something that's wrong with a scenario. It has no line number if no one line is to blame.
pub data Mistake { line_number: Int?, message: Text }

pub fn Mistake.describe(self) -> Text {
  if @line_number is some(number) { "line {number}: {@message}" } else { @message }
}
