// The repeating assignment: each group of a lattice is dealt channels of its own.
import graph
import ./channels { Channel }
import ./hex { Cell, steps }
import ./lattice { GroupId, Lattice }
import ./pin_costs { PinCosts }
import ./plan { Plan }
import ./scenario { Scenario }
import ./tally { Tally }

// The cells of the map that repeat one another, and the channels that they were dealt.
pub data Group { cells: List<Cell>, channels: List<Channel> = [] }

pub data Pattern { lattice: Lattice, groups: Map<GroupId, Group> }

pub spec fn Pattern.has(self, cell: Cell) -> Bool {
  any _, group in @groups { group.cells.has(cell) }
}

// Returns a pattern with no channels yet. It's the same for any order of the scenario's lines, and
// lists cells and groups from 0,0 outward.
pub fn Pattern.new(lattice: Lattice, scenario: Scenario) -> Pattern {
  claim every cell, _ in scenario.needs { result.has(cell) }

  var groups = Map<GroupId, Group>()
  cells = scenario.needs.keys().sorted_by(cell => (steps(Cell { q: 0, r: 0 }, cell), cell))
  for done, cell in cells {
    invariant every placed in cells[..done] {
      groups.get(lattice.group_of(placed)) is some(group) and group.cells.has(placed)
    }

    groups.get_or_insert(lattice.group_of(cell), Group { cells: [] }).cells.push(cell)
  }

  Pattern { lattice, groups }
}

// Returns every cell, a group at a time.
pub fn Pattern.cells(self) -> List<Cell> {
  claim every cell: Cell { result.has(cell) == @has(cell) }

  @groups.values().flat_map(group => group.cells)
}

pub fn Pattern.gives(self, cell: Cell, channel: Channel) -> Bool {
  @groups.get(@lattice.group_of(cell)) is some(group) and group.channels.has(channel)
}

// Returns the median demand of the cells that have any. The pattern covers this much.
fn usual_demand(scenario: Scenario) -> Int {
  demands = scenario.needs.map((_, need) => need.demand).filter(demand => demand > 0).sorted()
  if demands.is_empty() { 0 } else { demands[(demands.size - 1) / 2] }
}

// The group in which the most cells have a channel on the air, and how many do.
data Home { group: GroupId, count: Int }

// The result is the same for any order of the air.
fn homes_of(lattice: Lattice, air: [(Cell, Channel)]) -> Map<Channel, Home> {
  var counts = Map<(Channel, GroupId), Int>()
  for (cell, channel) in air { counts.increment((channel, lattice.group_of(cell))) }

  var homes = Map<Channel, Home>()
  for (channel, group), count in counts {
    edit home = homes.get_or_insert(channel, Home { group, count })
    if (-count, group) < (-home.count, home.group) { home = Home { group, count } }
  }

  homes
}

// Returns how much of the air repeats along a lattice. That's all of it if it was laid by this one.
pub fn fit(lattice: Lattice, air: [(Cell, Channel)]) -> Int {
  homes_of(lattice, air).values().sum(home => home.count)
}

// Gives each group the channels that it has kept on the air, the most used first and at most
// `layer_count` of them. Returns every channel that was kept, since no other group can be dealt it.
fn Pattern.continue_air(edit self, edit plan: Plan, layer_count: Int) -> Set<Channel> {
  claim every cell: Cell { @has(cell) == (old self).has(cell) }
  claim if (old plan).is_all_filled() { identical(plan, old plan) }

  kept = plan.air.keys().filter(pair => not plan.not_kept.has(pair))
  homes = homes_of(@lattice, kept)
  for channel in homes.keys().sorted_by(channel => (-homes[channel].count, channel)) {
    edit group = @groups[homes[channel].group]
    if group.channels.size < layer_count { group.channels.push(channel) }
  }

  for _, group in @groups {
    if group.channels.is_empty() { continue }
    short = group.cells.filter(cell => plan.unmet(cell) > 0)
    for channel in group.channels {
      for cell in short { plan.assign(cell, channel) }
    }
  }

  Set.of(homes.keys())
}

// A group's place in the queue for its first channel, its second, and so on.
data Slot { group: GroupId, layer: Int, takers: Int }

// Returns at most one slot for each channel. Every group gets one before any gets a second, and if
// the channels run out, they go to the groups where most cells want them.
fn slots_of(pattern: Pattern, scenario: Scenario, layer_count: Int) -> List<Slot> {
  var slots = List<Slot>()
  for layer in 1..=layer_count {
    if slots.size >= scenario.channel_count { break }
    wanted = pattern.groups.map((id, group) => {
      takers = group.cells.count(cell => scenario.needs[cell].demand >= layer)
      Slot { group: id, layer, takers }
    })

    slots.append(wanted.filter(slot => slot.takers > 0).sorted_by(slot => -slot.takers))
  }

  slots.truncate(scenario.channel_count)
  slots
}

// How badly a channel suits a group.
data Misfit {
  cost: Int,  // 2 for each short cell that can't have it, and 1 unless it's pinned in the group
  is_useless: Bool,  // Some cells are short, and no cell of the group would have it.
}

fn misfits(
  plan: Plan,
  pattern: Pattern,
  id: GroupId,
  pool: [Channel],
  pin_costs: PinCosts,
) -> List<Misfit> {
  // A channel of the pool isn't dealt yet, so only a ban or a pin can stand in its way.
  short = pattern.groups[id].cells.filter(cell => plan.unmet(cell) > 0)
  tally = Tally(plan.scenario, short)
  blocked = pin_costs.blocking(plan.scenario, short)
  List.filled_by(pool.size, column => {
    left_out = tally.forbidding(pool[column]) + blocked[column]
    is_at_home = pin_costs.is_in_group(pool[column], id)
    Misfit {
      cost: 2 * left_out + Int(not is_at_home),
      is_useless: left_out > 0 and left_out == short.size and not is_at_home,
    }
  })
}

// A cell's first channel matters most, and a group that's left with none outweighs anything else.
// Finding it one changes at most two first slots and a later one, so it costs less than the
// penalty.
fn Slot.cost(self, misfit: Misfit, cell_count: Int) -> Int {
  if @layer > 1 { return misfit.cost }
  penalty = 6 * (2 * cell_count + 1)
  2 * misfit.cost + if misfit.is_useless { penalty } else { 0 }
}

// Returns a different channel of the pool for each slot, with the least cost in all.
fn match_up(plan: Plan, pattern: Pattern, slots: [Slot], pool: [Channel]) -> List<Channel> {
  pin_costs = PinCosts(plan, pattern.lattice, pool)
  var by_group = Map<GroupId, List<Misfit>>(), costs = List<u32>()
  for slot in slots {
    row = by_group.get_or_insert_by(
      slot.group,
      () => misfits(plan, pattern, slot.group, pool, pin_costs),
    )
    for misfit in row { costs.push(u32(slot.cost(misfit, plan.scenario.needs.size))) }
  }

  var columns = graph.min_cost_assignment(slots.size, pool.size, costs)
    .map(column => Int(column else panic("the pool has a channel for every slot")))
  prefer_low_columns(edit columns, pool.size, (row, column) => costs[row * pool.size + column])
  columns.map(column => pool[column])
}

// The matching settles ties anyhow, but a map is easier to read with low channels, dealt in order.
// So each row in turn trades for the lowest column that adds no cost.
fn prefer_low_columns(edit columns: List<Int>, column_count: Size, cost: fn(Int, Int) -> Int) {
  var owners = List<Int?>.filled(column_count, none)
  for row, column in columns { owners[column] = row }
  for row in 0..columns.size {
    had = columns[row]
    for lower in 0..had {
      owner = owners[lower]
      if owner is some(earlier) and earlier < row { continue }
      owners_cost = if owner is some(other) { cost(other, had) - cost(other, lower) } else { 0 }
      if cost(row, lower) - cost(row, had) + owners_cost > 0 { continue }

      if owner is some(other) { columns[other] = had }
      columns[row] = lower
      owners.swap(had, lower)
      break
    }
  }
}

// Matching takes cubic time, so a very long queue is dealt in batches, each from a pool of the
// best channels that are left.
const batch_size = 512
const pool_size = 2 * batch_size

// Returns the best `count` channels to deal, if there are so many. Those that the fewest cells
// forbid come first, and among equals the pinned ones, and then the lowest.
fn best_channels(plan: Plan, tally: Tally, count: Int) -> List<Channel> {
  pinned = Set.of(plan.scenario.pins.map(pin => pin.channel))
  others = tally.least_forbidden(count).filter(channel => not pinned.has(channel))
  var channels = pinned.keys().sorted() + others
  channels.sort_by(channel => tally.forbidding(channel))
  channels.truncate(count)
  channels
}

// Deals channels to the groups, and assigns each to every cell of its group that can take it. A
// group is only dealt what it doesn't already have on the air.
pub fn Pattern.lay(edit self, edit plan: Plan) {
  claim every cell: Cell { @has(cell) == (old self).has(cell) }
  claim if (old plan).is_all_filled() { identical(plan, old plan) }

  needy = @cells().filter(cell => plan.scenario.needs[cell].demand > 0)
  tally = Tally(plan.scenario, needy)
  layer_count = min(usual_demand(plan.scenario), tally.usable_count())
  on_air = @continue_air(edit plan, layer_count)
  var slots = slots_of(self, plan.scenario, layer_count)
    .filter(slot => slot.layer > @groups[slot.group].channels.size)
  supply = best_channels(plan, tally, slots.size + pool_size + on_air.size)
    .filter(channel => not on_air.has(channel))
  slots.truncate(supply.size)

  var pool = List<Channel>(), next = 0
  for batch in slots.chunks(batch_size) {
    while pool.size < pool_size and next < supply.size {
      pool.push(supply[next])
      next += 1
    }

    pool.sort()
    dealt = match_up(plan, self, batch, pool)
    pool.retain(channel => not dealt.has(channel))
    for index, slot in batch {
      edit group = @groups[slot.group]
      channel = dealt[index]
      for cell in group.cells { plan.assign(cell, channel) }
      if group.cells.any(cell => plan.has(cell, channel)) { group.channels.push(channel) }
    }
  }
}
