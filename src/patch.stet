// Adds channels, a cell at a time, wherever a plan is still short.
import ./hex { Cell }
import ./plan { Plan }
import ./scenario { Channel }

// Returns the lowest channel from `start` on that a cell allows, and that's clear around it.
fn first_free(plan: Plan, cell: Cell, start: Int) -> Channel? {
  need = plan.scenario.needs[cell]
  var channel = start
  while channel <= plan.scenario.channel_count {
    if need.ban_on(channel) is some(ban) {
      channel = ban.last + 1
    } else if plan.is_clear(cell, channel) {
      return channel
    } else {
      channel += 1
    }
  }

  none
}

// A cell that's short, and can't have any channel below `start`.
type Waiting { cell: Cell, start: Int = 1 }

// Gives out every free channel that's needed. Each round brings the cells up to one more channel,
// so that a busy cell can't take the last one from a neighbor that has fewer.
pub fn fill(edit plan: Plan, cells: [Cell]) {
  var queue = cells.filter(cell => plan.unmet(cell) > 0).map(cell => Waiting { cell })
  var level = 1
  while not queue.is_empty() {
    var next_queue = List<Waiting>()
    for waiting in queue {
      cell = waiting.cell
      if plan.channels(cell).size >= level {
        next_queue.push(waiting)
      } else if first_free(plan, cell, waiting.start) is some(channel) {
        plan.assign(cell, channel)
        if plan.unmet(cell) > 0 { next_queue.push(Waiting { cell, start: channel + 1 }) }
      }
    }

    queue = next_queue
    level += 1
  }
}
