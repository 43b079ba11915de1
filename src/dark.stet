// Serves the cells that patching left with no channel, from neighbors that can spare one.
import ./channels { Channel, is_in }
import ./hex { Cell, max_number, steps }
import ./patch { patch_after }
import ./plan { Plan }

fn is_dark(plan: Plan, cell: Cell) -> Bool {
  claim result
    == (plan.scenario.needs.get(cell) is some(need)
      and need.demand >= 1
      and plan.channels(cell).size == 0)

  plan.channels(cell).is_empty() and plan.unmet(cell) > 0
}

// Says whether a cell could take a channel if it were dark, in the words of NOTES.md.
spec fn can_take(plan: Plan, cell: Cell, channel: Channel) -> Bool {
  channel <= plan.scenario.channel_count
    and plan.scenario.needs.get(cell) is some(need)
    and not is_in(channel, need.forbidden.spans)
    and every other: Cell {
      if plan.has(other, channel) and steps(cell, other) < plan.scenario.reuse {
        not plan.pinned.has((other, channel)) and plan.channels(other).size >= 2
      }
    }
}

// The channels that a dark cell is to leave with its neighbors: none in particular, those that held
// cells had on the air, or all that were on the air. Only the claims ask about the last.
pub type Spared = nothing | held | on_air

spec fn is_spared(plan: Plan, cell: Cell, channel: Channel, spared: Spared) -> Bool {
  match spared {
    :nothing => false
    :held => plan.is_held(cell, channel)
    :on_air => plan.air.has((cell, channel))
  }
}

// Says whether no cell would lose a spared channel if this cell took this one.
spec fn spares(plan: Plan, cell: Cell, channel: Channel, spared: Spared) -> Bool {
  every other: Cell {
    if plan.has(other, channel) and steps(cell, other) < plan.scenario.reuse {
      not is_spared(plan, other, channel, spared)
    }
  }
}

pub spec fn can_be_served(plan: Plan, cell: Cell, spared: Spared) -> Bool {
  is_dark(plan, cell) and any channel: Channel {
    can_take(plan, cell, channel) and spares(plan, cell, channel, spared)
  }
}

spec fn keeps(before: Plan, after: Plan, spared: Spared) -> Bool {
  every cell: Cell, channel: Channel {
    if is_spared(before, cell, channel, spared) and before.has(cell, channel) {
      after.has(cell, channel)
    }
  }
}

spec fn darkens_nobody(before: Plan, after: Plan) -> Bool {
  every cell: Cell {
    if is_dark(after, cell) { is_dark(before, cell) }
  }
}

// The one channel costs less than the other, or as much, and it's no higher.
spec fn is_preferred(plan: Plan, cell: Cell, one: Channel, other: Channel) -> Bool {
  givers = plan.blockers(cell, one)
  other_givers = plan.blockers(cell, other)
  held = givers.count(giver => plan.is_held(giver, one))
  other_held = other_givers.count(giver => plan.is_held(giver, other))
  if held != other_held { return held < other_held }
  on_air = givers.count(giver => plan.air.has((giver, one)))
  other_on_air = other_givers.count(giver => plan.air.has((giver, other)))
  if on_air != other_on_air { return on_air < other_on_air }
  givers.size < other_givers.size or (givers.size == other_givers.size and one <= other)
}

// How many cells must give up a channel for a dark cell to take it. Costs are compared field by
// field, so the order of the fields is the order of preference.
data Cost {
  held: Int,    // the held cells that had it on the air
  on_air: Int,  // the cells that had it on the air
  in_all: Int,
}

Cost is Ordered

fn cost_of(plan: Plan, givers: [Cell], channel: Channel) -> Cost {
  Cost {
    held: givers.count(giver => plan.is_held(giver, channel)),
    on_air: givers.count(giver => plan.air.has((giver, channel))),
    in_all: givers.size,
  }
}

fn Cost.takes_any(self, spared: Spared) -> Bool {
  match spared {
    :nothing => false
    :held => @held > 0
    :on_air => @on_air > 0
  }
}

proof fn the_cost_shows_what_is_spared(plan: Plan, cell: Cell, channel: Channel) {
  require plan.blockers(cell, channel) returns _

  spec cost = cost_of(plan, plan.blockers(cell, channel), channel)
  claim every spared: Spared {
    cost.takes_any(spared) == not spares(plan, cell, channel, spared)
  }

  prove (cost.held == 0) == spares(plan, cell, channel, :held)
  prove (cost.on_air == 0) == spares(plan, cell, channel, :on_air)
}

proof fn preferring_spares_as_much(plan: Plan, cell: Cell, one: Channel, other: Channel) {
  require plan.blockers(cell, one) returns _, is_preferred(plan, cell, one, other)
  claim every spared: Spared {
    if spares(plan, cell, other, spared) { spares(plan, cell, one, spared) }
  }

  prove if spares(plan, cell, other, :held) {
    plan.blockers(cell, other).count(giver => plan.is_held(giver, other)) == 0
  }

  prove if spares(plan, cell, other, :on_air) {
    plan.blockers(cell, other).count(giver => plan.air.has((giver, other))) == 0
  }
}

data Choice { channel: Channel, cost: Cost }

fn can_give_up(plan: Plan, cell: Cell, channel: Channel) -> Bool {
  plan.channels(cell).size > 1 and not plan.pinned.has((cell, channel))
}

// Returns the channel that costs the least to give to a dark cell, and the lowest among equals, if
// it can take any.
fn cheapest_choice(plan: Plan, cell: Cell) -> Choice? {
  proved require plan.scenario.needs.has(cell)
  claim if result is some(found) {
    can_take(plan, cell, found.channel)
      and plan.blockers(cell, found.channel) returns _
      and found.cost == cost_of(plan, plan.blockers(cell, found.channel), found.channel)
  }

  claim every other: Channel {
    if can_take(plan, cell, other) {
      result is some(found) and is_preferred(plan, cell, found.channel, other)
    }
  }

  forbidden = plan.scenario.needs[cell].forbidden
  var best: Choice? = none, channel = forbidden.first_outside(1)
  while channel <= plan.scenario.channel_count {
    decreases max_number - channel
    invariant channel >= 1 and not is_in(channel, forbidden.spans)
    invariant if best is some(found) {
      found.channel < channel
        and can_take(plan, cell, found.channel)
        and plan.blockers(cell, found.channel) returns _
        and found.cost == cost_of(plan, plan.blockers(cell, found.channel), found.channel)
        and found.cost.in_all > 0
    }

    invariant every other: Channel {
      if other < channel and can_take(plan, cell, other) {
        best is some(found) and is_preferred(plan, cell, found.channel, other)
      }
    }

    givers = plan.blockers(cell, channel)
    choice = Choice { channel, cost: cost_of(plan, givers, channel) }

    // Nothing beats a free channel, and there may be a billion more after it.
    if givers.is_empty() { return choice }
    is_better = if best is some(found) { choice.cost < found.cost } else { true }
    prove if best is some(found) {
      if is_better {
        is_preferred(plan, cell, channel, found.channel)
      } else {
        is_preferred(plan, cell, found.channel, channel)
      }
    }

    if is_better and givers.all(giver => can_give_up(plan, giver, channel)) { best = choice }
    channel = forbidden.first_outside(channel + 1)
  }

  best
}

// Gives a channel to a cell, and takes it from just the cells that are too close to share it.
fn hand_over(edit plan: Plan, cell: Cell, channel: Channel) {
  proved require is_dark(plan, cell) and can_take(plan, cell, channel)
  claim never panics
  claim plan.channels(cell).size == 1 and darkens_nobody(old plan, plan)
  claim every other: Cell, any_channel: Channel {
    plan.has(other, any_channel)
      == if any_channel == channel and steps(cell, other) < plan.scenario.reuse {
        other == cell
      } else {
        (old plan).has(other, any_channel)
      }
  }

  givers = plan.blockers(cell, channel)
  for done, giver in givers {
    invariant every other: Cell, any_channel: Channel {
      plan.has(other, any_channel)
        == ((old plan).has(other, any_channel)
          and not (any_channel == channel and givers[..done].has(other)))
    }

    invariant every other: Cell {
      plan.channels(other).size == (old plan).channels(other).size - Int(givers[..done].has(other))
    }

    plan.release(giver, channel, :given_up)
  }

  prove plan.is_free(cell, channel) and plan.unmet(cell) > 0
  if not plan.assign(cell, channel) { panic("a channel that was given up was refused") }
}

// Gives a channel to a cell if it's dark and can take one that isn't spared, and says whether it
// did.
fn serve(edit plan: Plan, cell: Cell, spared: Spared) -> Bool {
  claim result == can_be_served(old plan, cell, spared)
  claim if result { plan.channels(cell).size == 1 } else { identical(plan, old plan) }
  claim darkens_nobody(old plan, plan)
  claim every taken: Channel, other: Channel {
    if result and plan.has(cell, taken) and can_take(old plan, cell, other) {
      can_take(old plan, cell, taken) and is_preferred(old plan, cell, taken, other)
    }
  }

  claim keeps(old plan, plan, spared)

  // A dark cell spares the held channels whenever it can, and likewise all that were on the air.
  claim every kind: Spared {
    if can_be_served(old plan, cell, kind) { keeps(old plan, plan, kind) }
  }

  if not is_dark(plan, cell) { return false }
  Choice { channel, cost } = cheapest_choice(plan, cell) else return false
  proof the_cost_shows_what_is_spared(plan, cell, channel)
  prove every other: Channel, kind: Spared {
    if can_take(plan, cell, other) and spares(plan, cell, other, kind) {
      spares(plan, cell, channel, kind)
    }
  } by {
    if can_take(plan, cell, other) { preferring_spares_as_much(plan, cell, channel, other) }
  }

  if cost.takes_any(spared) { return false }
  hand_over(edit plan, cell, channel)
  true
}

spec fn dark_count(plan: Plan, cells: [Cell]) -> Int { cells.count(cell => is_dark(plan, cell)) }

proof fn serving_cuts_the_dark_count(before: Plan, after: Plan, cells: [Cell]) {
  require darkens_nobody(before, after)
  claim dark_count(after, cells) <= dark_count(before, cells)
  claim if any cell in cells { is_dark(before, cell) and not is_dark(after, cell) } {
    dark_count(after, cells) < dark_count(before, cells)
  }

  if cells.size > 0 {
    serving_cuts_the_dark_count(before, after, cells[..cells.size - 1])
  }
}

// Gives each cell a turn, and returns those that were served.
fn serve_round(edit plan: Plan, cells: [Cell], spared: Spared) -> List<Cell> {
  proved require if spared == :nothing {
    every cell in cells { not can_be_served(plan, cell, spared: :held) }
  }

  claim darkens_nobody(old plan, plan)
  claim keeps(old plan, plan, spared)
  claim if not result.is_empty() {
    (any first in cells { can_be_served(old plan, first, spared: :nothing) })
      and any winner in cells { is_dark(old plan, winner) and not is_dark(plan, winner) }
  } else {
    identical(plan, old plan) and every cell in cells { not can_be_served(plan, cell, spared) }
  }

  var served = List<Cell>()
  for done, cell in cells {
    invariant identical(plan.scenario, old plan.scenario) and darkens_nobody(old plan, plan)
    invariant keeps(old plan, plan, spared)
    invariant if not served.is_empty() {
      (any first in cells { can_be_served(old plan, first, spared: :nothing) })
        and any winner in cells { is_dark(old plan, winner) and not is_dark(plan, winner) }
    } else {
      identical(plan, old plan)
        and every other in cells[..done] { not can_be_served(plan, other, spared) }
    }

    if serve(edit plan, cell, spared) { served.push(cell) }
  }

  served
}

// Serves the dark cells of a patched plan in this order, until none can take a channel.
pub fn serve_dark_cells(edit plan: Plan, cells: [Cell]) {
  claim every cell in cells { not can_be_served(plan, cell, spared: :nothing) }
  claim darkens_nobody(old plan, plan)
  claim if every cell in cells { not can_be_served(old plan, cell, spared: :nothing) } {
    identical(plan, old plan)
  }

  claim identical(plan, old plan) or every cell in cells { plan.is_filled(cell) }
  claim never panics
  claim terminates

  loop {
    decreases dark_count(plan, cells)
    invariant identical(plan, old plan)
      or any cell in cells { can_be_served(old plan, cell, spared: :nothing) }
    invariant identical(plan, old plan) or every cell in cells { plan.is_filled(cell) }

    spec start = plan
    var served = serve_round(edit plan, cells, spared: :held)

    // A hold mustn't leave a cell dark, but it only yields once nothing else helps.
    if served.is_empty() and not plan.scenario.held.is_empty() {
      served = serve_round(edit plan, cells, spared: :nothing)
    }

    if served.is_empty() { return }

    // This may give a cell a channel to spare, so only a pass that serves nobody is the last.
    patch_after(edit plan, cells, served)
    proof serving_cuts_the_dark_count(start, plan, cells)
  }
}
