// Serves the cells that patching left with no channel, from neighbors that can spare one.
import ./channels { Channel, is_in }
import ./hex { Cell, max_number, steps }
import ./patch { patch_after }
import ./plan { Plan }

fn is_dark(plan: Plan, cell: Cell) -> Bool {
  claim result
    == (plan.scenario.needs.get(cell) is some(need)
      and need.demand >= 1
      and plan.channels(cell).size == 0)

  plan.channels(cell).is_empty() and plan.unmet(cell) > 0
}

// Says whether a cell could take a channel if it were dark, in the words of NOTES.md.
spec fn can_take(plan: Plan, cell: Cell, channel: Channel) -> Bool {
  channel <= plan.scenario.channel_count
    and plan.scenario.needs.get(cell) is some(need)
    and not is_in(channel, need.forbidden.spans)
    and every other: Cell {
      if plan.holds(other, channel) and steps(cell, other) < plan.scenario.reuse {
        not plan.pinned.has((other, channel)) and plan.channels(other).size >= 2
      }
    }
}

pub spec fn can_be_served(plan: Plan, cell: Cell) -> Bool {
  is_dark(plan, cell) and any channel: Channel { can_take(plan, cell, channel) }
}

// Says whether no held cell would lose an on-air channel if this cell took it.
spec fn spares_held(plan: Plan, cell: Cell, channel: Channel) -> Bool {
  every other: Cell {
    if plan.holds(other, channel) and steps(cell, other) < plan.scenario.reuse {
      not plan.is_held(other, channel)
    }
  }
}

spec fn can_be_served_in_round(plan: Plan, cell: Cell, may_take_held: Bool) -> Bool {
  is_dark(plan, cell) and any channel: Channel {
    can_take(plan, cell, channel) and (may_take_held or spares_held(plan, cell, channel))
  }
}

// Returns how many of these cells would lose a held channel, how many would lose one that they had
// on the air, and how many there are in all.
fn cost_of(plan: Plan, givers: [Cell], channel: Channel) -> (Int, Int, Int) {
  held = givers.count(giver => plan.is_held(giver, channel))
  on_air = givers.count(giver => plan.air.has((giver, channel)))
  (held, on_air, givers.size)
}

// The one channel costs less than the other, or as much, and it's no higher.
spec fn is_preferred(plan: Plan, cell: Cell, one: Channel, other: Channel) -> Bool {
  givers = plan.blockers(cell, one)
  other_givers = plan.blockers(cell, other)
  held = givers.count(giver => plan.is_held(giver, one))
  other_held = other_givers.count(giver => plan.is_held(giver, other))
  if held != other_held { return held < other_held }
  on_air = givers.count(giver => plan.air.has((giver, one)))
  other_on_air = other_givers.count(giver => plan.air.has((giver, other)))
  if on_air != other_on_air { return on_air < other_on_air }
  givers.size < other_givers.size or (givers.size == other_givers.size and one <= other)
}

spec fn darkens_nobody(before: Plan, after: Plan) -> Bool {
  every cell: Cell {
    if is_dark(after, cell) { is_dark(before, cell) }
  }
}

// Says whether no cell would lose an on-air channel if this cell took it.
spec fn spares_air(plan: Plan, cell: Cell, channel: Channel) -> Bool {
  every other: Cell {
    if plan.holds(other, channel) and steps(cell, other) < plan.scenario.reuse {
      not plan.air.has((other, channel))
    }
  }
}

proof fn preferring_spares_as_much(plan: Plan, cell: Cell, one: Channel, other: Channel) {
  require plan.blockers(cell, one) returns _, is_preferred(plan, cell, one, other)
  claim if spares_held(plan, cell, other) { spares_held(plan, cell, one) }
  claim if spares_air(plan, cell, other) { spares_air(plan, cell, one) }

  prove if spares_held(plan, cell, other) {
    plan.blockers(cell, other).count(giver => plan.is_held(giver, other)) == 0
  }

  prove if spares_air(plan, cell, other) {
    plan.blockers(cell, other).count(giver => plan.air.has((giver, other))) == 0
  }
}

spec fn keeps_air(before: Plan, after: Plan) -> Bool {
  every cell: Cell, channel: Channel {
    if before.air.has((cell, channel)) and before.holds(cell, channel) {
      after.holds(cell, channel)
    }
  }
}

spec fn keeps_held(before: Plan, after: Plan) -> Bool {
  every cell: Cell, channel: Channel {
    if before.is_held(cell, channel) and before.holds(cell, channel) { after.holds(cell, channel) }
  }
}

fn can_spare(plan: Plan, cell: Cell, channel: Channel) -> Bool {
  plan.channels(cell).size > 1 and not plan.pinned.has((cell, channel))
}

// Returns the channel that costs the least to give to a dark cell, and the lowest among equals, if
// it can take any.
fn channel_to_take(plan: Plan, cell: Cell) -> Channel? {
  proved require plan.scenario.needs.has(cell)
  claim if result is some(found) { can_take(plan, cell, found) }
  claim every other: Channel {
    if can_take(plan, cell, other) {
      result is some(found) and is_preferred(plan, cell, found, other)
    }
  }

  forbidden = plan.scenario.needs[cell].forbidden
  var best: Channel? = none, least = (0, 0, 0), channel = forbidden.first_outside(1)
  while channel <= plan.scenario.channel_count {
    decreases max_number - channel
    invariant channel >= 1 and not is_in(channel, forbidden.spans)
    invariant if best is some(found) {
      found < channel
        and can_take(plan, cell, found)
        and least == cost_of(plan, plan.blockers(cell, found), found)
        and least.2 > 0
    }

    invariant every other: Channel {
      if other < channel and can_take(plan, cell, other) {
        best is some(found) and is_preferred(plan, cell, found, other)
      }
    }

    givers = plan.blockers(cell, channel)

    // Nothing beats a free channel, and there may be a billion more after it.
    if givers.is_empty() { return channel }
    cost = cost_of(plan, givers, channel)
    is_better = best is none or cost < least
    prove if best is some(found) {
      if is_better {
        is_preferred(plan, cell, channel, found)
      } else {
        is_preferred(plan, cell, found, channel)
      }
    }

    if is_better and givers.all(giver => can_spare(plan, giver, channel)) {
      best = channel
      least = cost
    }

    channel = forbidden.first_outside(channel + 1)
  }

  best
}

// Gives a channel to a cell, and takes it from just the cells that are too close to share it.
fn hand_over(edit plan: Plan, cell: Cell, channel: Channel) {
  proved require is_dark(plan, cell) and can_take(plan, cell, channel)
  claim never panics
  claim plan.channels(cell).size == 1 and darkens_nobody(old plan, plan)
  claim every other: Cell, any_channel: Channel {
    plan.holds(other, any_channel)
      == if any_channel == channel and steps(cell, other) < plan.scenario.reuse {
        other == cell
      } else {
        (old plan).holds(other, any_channel)
      }
  }

  givers = plan.blockers(cell, channel)
  for done, giver in givers {
    invariant every other: Cell, any_channel: Channel {
      plan.holds(other, any_channel)
        == ((old plan).holds(other, any_channel)
          and not (any_channel == channel and givers[..done].has(other)))
    }

    invariant every other: Cell {
      plan.channels(other).size == (old plan).channels(other).size - Int(givers[..done].has(other))
    }

    plan.release(giver, channel, :given_up)
  }

  prove plan.is_free(cell, channel) and plan.unmet(cell) > 0
  if not plan.assign(cell, channel) { panic("a channel that was given up was refused") }
}

// Gives a channel to a cell if it's dark and can take one, and says whether it did.
fn serve(edit plan: Plan, cell: Cell, may_take_held: Bool) -> Bool {
  claim result == can_be_served_in_round(old plan, cell, may_take_held)
  claim if result { plan.channels(cell).size == 1 } else { identical(plan, old plan) }
  claim darkens_nobody(old plan, plan)
  claim every taken: Channel, other: Channel {
    if result and plan.holds(cell, taken) and can_take(old plan, cell, other) {
      can_take(old plan, cell, taken) and is_preferred(old plan, cell, taken, other)
    }
  }

  // A held cell loses an on-air channel only to a dark cell that can be served in no other way.
  claim keeps_held(old plan, plan)
    or (may_take_held and not can_be_served_in_round(old plan, cell, false))

  // No working cell is retuned for a dark cell that could be served without that.
  claim every other: Channel {
    if can_take(old plan, cell, other) and spares_air(old plan, cell, other) {
      keeps_air(old plan, plan)
    }
  }

  if not is_dark(plan, cell) { return false }
  channel = channel_to_take(plan, cell) else return false
  takes_held = plan.blockers(cell, channel).any(giver => plan.is_held(giver, channel))
  prove takes_held == not spares_held(plan, cell, channel)
  prove every other: Channel {
    if can_take(plan, cell, other) {
      (spares_held(plan, cell, channel) or not spares_held(plan, cell, other))
        and (spares_air(plan, cell, channel) or not spares_air(plan, cell, other))
    }
  } by {
    if can_take(plan, cell, other) { preferring_spares_as_much(plan, cell, channel, other) }
  }

  if takes_held and not may_take_held { return false }
  hand_over(edit plan, cell, channel)
  true
}

spec fn dark_count(plan: Plan, cells: [Cell]) -> Int { cells.count(cell => is_dark(plan, cell)) }

proof fn serving_cuts_the_dark_count(before: Plan, after: Plan, cells: [Cell]) {
  require darkens_nobody(before, after)
  claim dark_count(after, cells) <= dark_count(before, cells)
  claim if any cell in cells { is_dark(before, cell) and not is_dark(after, cell) } {
    dark_count(after, cells) < dark_count(before, cells)
  }

  if cells.size > 0 {
    serving_cuts_the_dark_count(before, after, cells[..cells.size - 1])
  }
}

// Gives each cell a turn, and returns those that were served.
fn serve_round(edit plan: Plan, cells: [Cell], may_take_held: Bool) -> List<Cell> {
  proved require if may_take_held {
    every cell in cells { not can_be_served_in_round(plan, cell, false) }
  }

  claim darkens_nobody(old plan, plan)
  claim may_take_held or keeps_held(old plan, plan)
  claim if not result.is_empty() {
    (any first in cells { can_be_served(old plan, first) })
      and any winner in cells { is_dark(old plan, winner) and not is_dark(plan, winner) }
  } else {
    identical(plan, old plan)
      and every cell in cells { not can_be_served_in_round(plan, cell, may_take_held) }
  }

  var served = List<Cell>()
  for done, cell in cells {
    invariant identical(plan.scenario, old plan.scenario) and darkens_nobody(old plan, plan)
    invariant may_take_held or keeps_held(old plan, plan)
    invariant if not served.is_empty() {
      (any first in cells { can_be_served(old plan, first) })
        and any winner in cells { is_dark(old plan, winner) and not is_dark(plan, winner) }
    } else {
      identical(plan, old plan)
        and every other in cells[..done] { not can_be_served_in_round(plan, other, may_take_held) }
    }

    if serve(edit plan, cell, may_take_held) { served.push(cell) }
  }

  served
}

// Serves the dark cells of a patched plan in this order, until none can take a channel.
pub fn serve_dark_cells(edit plan: Plan, cells: [Cell]) {
  claim every cell in cells { not can_be_served(plan, cell) }
  claim darkens_nobody(old plan, plan)
  claim if every cell in cells { not can_be_served(old plan, cell) } { identical(plan, old plan) }
  claim identical(plan, old plan) or every cell in cells { plan.is_filled(cell) }
  claim never panics
  claim terminates

  loop {
    decreases dark_count(plan, cells)
    invariant identical(plan, old plan) or any cell in cells { can_be_served(old plan, cell) }
    invariant identical(plan, old plan) or every cell in cells { plan.is_filled(cell) }

    spec start = plan
    var served = serve_round(edit plan, cells, may_take_held: false)

    // A hold mustn't leave a cell dark, but it only yields once nothing else helps.
    if served.is_empty() and not plan.scenario.held.is_empty() {
      served = serve_round(edit plan, cells, may_take_held: true)
    }

    if served.is_empty() { return }

    // This may give a cell a channel to spare, so only a pass that serves nobody is the last.
    patch_after(edit plan, cells, served)
    proof serving_cuts_the_dark_count(start, plan, cells)
  }
}
