// Counts how many cells the pins keep from each channel of a pool, for the pattern to weigh. The
// work for a cell grows with the pins that are near it, and not with the channels. The rules for
// pins are in plan.stet.
import ./channels { Channel }
import ./hex { Cell, steps }
import ./lattice { GroupId, Lattice }
import ./nearby { Tile, shifts, tile_of }
import ./plan { Plan }
import ./scenario { Scenario }

// A cell, and the position in the pool of a channel that's pinned there.
data Entry { cell: Cell, column: Size }

pub type PinCosts {
  pool: List<Channel>,
  tiles: Map<Tile, List<Entry>>,
  homes: Set<(Channel, GroupId)>,
}

// No channel of the pool is dealt or on the air, so the cells that have one have it pinned.
pub fn PinCosts.new(plan: Plan, lattice: Lattice, pool: [Channel]) -> PinCosts {
  var tiles = Map<Tile, List<Entry>>(), homes = Set<(Channel, GroupId)>()
  for column, channel in pool {
    for cell in plan.users_of(channel) {
      tiles.get_or_insert(tile_of(cell, plan.scenario.reuse), []).push(Entry { cell, column })
      homes.add((channel, lattice.group_of(cell)))
    }
  }

  PinCosts { pool, tiles, homes }
}

pub fn PinCosts.is_in_group(self, channel: Channel, group: GroupId) -> Bool {
  @homes.has((channel, group))
}

// Returns, for each channel of the pool, how many of these cells allow it but are too close to
// another cell that has it pinned.
pub fn PinCosts.blocking(self, scenario: Scenario, cells: [Cell]) -> List<Int> {
  var counts = List.filled(@pool.size, 0)
  if @tiles.is_empty() { return counts }

  // A cell counts once for a channel, however many of that channel's pins are close to it.
  var last_counted = List.filled(@pool.size, -1)
  for index, cell in cells {
    forbidden = scenario.needs[cell].forbidden
    home = tile_of(cell, scenario.reuse)
    for shift in shifts {
      entries = @tiles.get(home.shifted(shift)) else continue
      for entry in entries {
        is_close = 0 < steps(cell, entry.cell) < scenario.reuse
        if not is_close or last_counted[entry.column] == index { continue }
        last_counted[entry.column] = index
        if not forbidden.has(@pool[entry.column]) { counts[entry.column] += 1 }
      }
    }
  }

  counts
}
