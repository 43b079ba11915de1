// Serves the cells that patching left with no channel, from neighbors that can spare one.
import ./channels { Channel }
import ./hex { Cell }
import ./patch { patch }
import ./plan { Plan }

fn is_dark(plan: Plan, cell: Cell) -> Bool {
  plan.channels(cell).is_empty() and plan.unmet(cell) > 0
}

fn can_spare(plan: Plan, cell: Cell, channel: Channel) -> Bool {
  plan.channels(cell).size > 1 and not plan.pinned.has((cell, channel))
}

// Returns the channel that the fewest cells must give up to a dark cell, and the lowest among
// equals, if it can take any.
fn channel_to_take(plan: Plan, cell: Cell) -> Channel? {
  forbidden = plan.scenario.needs[cell].forbidden
  var best: Channel? = none, fewest = 0, channel = forbidden.first_outside(1)
  while channel <= plan.scenario.channel_count {
    givers = plan.blockers(cell, channel)

    // Nothing beats a free channel, and there may be a billion more after it.
    if givers.is_empty() { return channel }
    is_better = best is none or givers.size < fewest
    if is_better and givers.all(giver => can_spare(plan, giver, channel)) {
      best = channel
      fewest = givers.size
    }

    channel = forbidden.first_outside(channel + 1)
  }

  best
}

// Gives a channel to a cell if it's dark and can take one, and says whether it did.
fn serve(edit plan: Plan, cell: Cell) -> Bool {
  if not is_dark(plan, cell) { return false }
  channel = channel_to_take(plan, cell) else return false
  for giver in plan.blockers(cell, channel) { plan.release(giver, channel) }
  if not plan.assign(cell, channel) { panic("a channel that was given up was refused") }
  true
}

// Serves the dark cells of a patched plan in this order, until none can take a channel.
pub fn serve_dark_cells(edit plan: Plan, cells: [Cell]) {
  loop {
    var has_served = false
    for cell in cells {
      if serve(edit plan, cell) { has_served = true }
    }

    if not has_served { return }

    // This may give a cell a channel to spare, so only a pass that serves nobody is the last.
    patch(edit plan, cells)
  }
}
