// Adds channels, a cell at a time, wherever a plan is still short.
import ./channels { Channel }
import ./hex { Cell, max_number, steps }
import ./nearby { Nearby }
import ./plan { Plan }

spec fn nobody_loses(before: Plan, after: Plan) -> Bool {
  every cell: Cell { after.channels(cell).size >= before.channels(cell).size }
}

spec fn none_free_below(plan: Plan, cell: Cell, end: Int) -> Bool {
  every channel: Channel {
    if channel < end { not plan.is_free(cell, channel) }
  }
}

spec fn only_adds(before: Plan, after: Plan) -> Bool {
  identical(before.scenario, after.scenario)
    and nobody_loses(before, after)
    and every cell: Cell, channel: Channel {
      if before.has(cell, channel) { after.has(cell, channel) }
    }
}

// Taking a channel never makes another one free.
proof fn adding_frees_nothing(before: Plan, after: Plan) {
  require only_adds(before, after)
  claim every cell: Cell, channel: Channel {
    if after.is_free(cell, channel) { before.is_free(cell, channel) }
  }

  claim every cell: Cell {
    if before.is_filled(cell) { after.is_filled(cell) }
  }
}

// Returns the lowest channel from `start` on that a cell allows, and that's clear around it.
fn first_free(plan: Plan, cell: Cell, start: Int) -> Channel? {
  proved require plan.scenario.needs.has(cell) and start >= 1
  claim if result is some(found) { found >= start and plan.is_free(cell, found) }
  claim every channel: Channel {
    if channel >= start and plan.is_free(cell, channel) {
      result is some(found) and found <= channel
    }
  }

  forbidden = plan.scenario.needs[cell].forbidden
  var channel = forbidden.first_outside(start)
  while channel <= plan.scenario.channel_count {
    decreases max_number - channel

    if plan.is_clear(cell, channel) { return channel }
    channel = forbidden.first_outside(channel + 1)
  }

  none
}

// A cell that's short, and can't have any channel below `start`.
type Waiting { cell: Cell, start: Int = 1 }

spec fn is_waiting(cell: Cell, queue: [Waiting]) -> Bool {
  any waiting in queue { waiting.cell == cell }
}

spec fn skips_nothing(plan: Plan, queue: [Waiting]) -> Bool {
  every waiting in queue {
    waiting.start >= 1 and none_free_below(plan, waiting.cell, waiting.start)
  }
}

spec fn all_have(plan: Plan, queue: [Waiting], count: Int) -> Bool {
  every waiting in queue {
    plan.scenario.needs.has(waiting.cell) and plan.channels(waiting.cell).size >= count
  }
}

// Gives out every free channel that's needed. Each round brings the cells up to one more channel,
// so that a busy cell can't take the last one from a neighbor that has fewer.
fn fill(edit plan: Plan, cells: [Cell]) {
  claim nobody_loses(old plan, plan)
  claim every cell in cells { plan.is_filled(cell) }
  claim if (old plan).is_all_filled() { identical(plan, old plan) }

  var queue = cells.filter(cell => plan.unmet(cell) > 0).map(cell => Waiting { cell })
  var level = 1
  while not queue.is_empty() {
    decreases max_number + 1 - level
    invariant nobody_loses(old plan, plan)
    invariant skips_nothing(plan, queue)
    invariant level >= 1 and all_have(plan, queue, level - 1)
    invariant every cell in cells { plan.is_filled(cell) or is_waiting(cell, queue) }

    prove level - 1 <= plan.channels(queue[0].cell).size <= max_number
    var next_queue = List<Waiting>()
    for done, waiting in queue {
      invariant nobody_loses(old plan, plan)
      invariant skips_nothing(plan, queue) and skips_nothing(plan, next_queue)
      invariant all_have(plan, queue, level - 1) and all_have(plan, next_queue, level)
      invariant every cell in cells {
        plan.is_filled(cell) or is_waiting(cell, next_queue) or is_waiting(cell, queue[done..])
      }

      cell = waiting.cell
      if plan.channels(cell).size >= level {
        next_queue.push(waiting)
      } else if first_free(plan, cell, waiting.start) is some(channel) {
        spec before = plan
        plan.assign(cell, channel)
        proof adding_frees_nothing(before, plan)
        prove if plan.unmet(cell) > 0 { none_free_below(plan, cell, channel + 1) }
        if plan.unmet(cell) > 0 { next_queue.push(Waiting { cell, start: channel + 1 }) }
      }
    }

    queue = next_queue
    level += 1
  }
}

// A cell, and the free channel that it would change to.
type Move { cell: Cell, to: Channel }

// Says whether a cell has a channel that it may give up, and the one that it would take is free.
spec fn can_move(plan: Plan, move: Move, from: Channel) -> Bool {
  plan.has(move.cell, from)
    and not plan.pinned.has((move.cell, from))
    and not plan.is_held(move.cell, from)
    and plan.is_free(move.cell, move.to)
}

spec fn is_moved(cell: Cell, moves: [Move]) -> Bool {
  any move in moves { move.cell == cell }
}

spec fn allowance_needed(plan: Plan, moves: [Move], from: Channel) -> Int {
  moves.count(move => plan.move_counts(move.cell, from))
}

// Where each cell's search for a free channel has got to. A pass goes on from there, so a cell
// tries each channel about once, however often it's asked to move. One that's freed behind its
// search waits for the next pass.
type Searches = Map<Cell, SearchStart>
type SearchStart = Int where it >= 1

// Returns the moves that would clear a channel around a cell, if all that block it can move
// within the allowance.
fn moves_to_clear(
  plan: Plan,
  cell: Cell,
  channel: Channel,
  edit searches: Searches,
) -> List<Move>? {
  claim if result is some(moves) {
    moves.all_distinct(move => move.cell) and every move in moves { can_move(plan, move, channel) }
  }

  claim if result is some(moves) {
    every other: Cell {
      if plan.has(other, channel) and steps(cell, other) < plan.scenario.reuse {
        is_moved(other, moves)
      }
    }
  }

  claim if result is some(moves) {
    allowance_needed(plan, moves, channel) <= plan.allowance_left()
  }

  var moves = List<Move>()
  blockers = plan.blockers(cell, channel)
  cost = blockers.count(blocker => plan.move_counts(blocker, channel))
  if cost > plan.allowance_left() { return none }

  for done, blocker in blockers {
    invariant moves.size == done
    invariant allowance_needed(plan, moves, channel)
      == blockers[..done].count(other => plan.move_counts(other, channel))
    invariant every index, move in moves {
      move.cell == blockers[index] and can_move(plan, move, channel)
    }

    if blocker == cell or plan.pinned.has((blocker, channel)) { return none }
    if plan.is_held(blocker, channel) { return none }
    edit start = searches.get_or_insert(blocker, 1)
    free = first_free(plan, blocker, start)
    start = free else (plan.scenario.channel_count + 1)
    moves.push(Move { cell: blocker, to: try free })
  }

  moves
}

// The cells that move all had one channel, so they're far enough apart to share another.
fn move_aside(edit plan: Plan, moves: [Move], from: Channel) {
  proved require moves.all_distinct(move => move.cell)
  proved require every move in moves { can_move(plan, move, from) }
  proved require allowance_needed(plan, moves, from) <= plan.allowance_left()
  claim never panics
  claim every cell: Cell { plan.channels(cell).size == (old plan).channels(cell).size }
  claim every cell: Cell {
    if plan.has(cell, from) { (old plan).has(cell, from) and not is_moved(cell, moves) }
  }

  for done, move in moves {
    invariant every index in done..moves.size { can_move(plan, moves[index], from) }
    invariant every cell: Cell {
      if plan.has(cell, from) {
        (old plan).has(cell, from) and not is_moved(cell, moves[..done])
      }
    }

    invariant plan.allowance_left() >= allowance_needed(old plan, moves[done..], from)
    invariant every cell: Cell {
      if plan.move_counts(cell, from) { (old plan).move_counts(cell, from) }
    }

    prove every index in done + 1..moves.size {
      moves[index].cell != move.cell and steps(moves[index].cell, move.cell) >= plan.scenario.reuse
    }

    plan.release(move.cell, from, :moved)
    prove plan.is_free(move.cell, move.to) and plan.unmet(move.cell) > 0
    if not plan.assign(move.cell, move.to) { panic("a free channel was refused") }
  }
}

// No channel is free for a short cell, and no move is allowed.
pub spec fn is_frozen(plan: Plan) -> Bool {
  plan.is_all_filled() and plan.allowance_left() == 0 and every cell: Cell, channel: Channel {
    if plan.has(cell, channel) { plan.move_counts(cell, channel) }
  }
}

// Wins channels for a cell by moving its neighbors to others, and says whether it won any.
fn make_room(edit plan: Plan, cell: Cell, edit searches: Searches) -> Bool {
  claim nobody_loses(old plan, plan)
  claim if result { plan.unmet(cell) < (old plan).unmet(cell) } else { identical(plan, old plan) }
  claim if is_frozen(old plan) { not result }

  var has_won = false, next = 1
  while plan.unmet(cell) > 0 {
    decreases max_number + 1 - next

    channel = plan.scenario.needs[cell].forbidden.first_outside(next)
    if channel > plan.scenario.channel_count { break }
    next = channel + 1
    moves = moves_to_clear(plan, cell, channel, edit searches) else continue

    prove if moves.size > 0 { can_move(plan, moves[0], channel) }
    prove if moves.size == 0 { plan.is_free(cell, channel) and not plan.is_filled(cell) }
    prove not is_frozen(plan)
    move_aside(edit plan, moves, channel)
    prove plan.is_free(cell, channel)
    if not plan.assign(cell, channel) { panic("a cleared channel was refused") }
    has_won = true
  }

  has_won
}

spec fn shortfall(plan: Plan, cells: [Cell]) -> Int {
  claim result >= 0

  last = cells.last() else return 0
  shortfall(plan, cells[..cells.size - 1]) + plan.unmet(last)
}

proof fn a_win_cuts_the_shortfall(before: Plan, after: Plan, cells: [Cell]) {
  require identical(before.scenario, after.scenario), nobody_loses(before, after)
  claim shortfall(after, cells) <= shortfall(before, cells)
  claim if any cell in cells { after.unmet(cell) < before.unmet(cell) } {
    shortfall(after, cells) < shortfall(before, cells)
  }

  if cells.size > 0 {
    a_win_cuts_the_shortfall(before, after, cells[..cells.size - 1])
  }
}

// Gives out what's free, then makes room once for each cell that's still short. Returns the cells
// that won a channel that way.
fn patch_once(edit plan: Plan, cells: [Cell]) -> List<Cell> {
  claim nobody_loses(old plan, plan)
  claim every winner in result { plan.unmet(winner) < (old plan).unmet(winner) }
  claim if result.is_empty() {
    every cell in cells { plan.is_filled(cell) }
  }

  claim if is_frozen(old plan) { result.is_empty() and identical(plan, old plan) }

  fill(edit plan, cells)
  spec filled = plan

  var winners = List<Cell>(), searches: Searches = Map()
  short = cells.filter(cell => plan.unmet(cell) > 0)
  for cell in short.sorted_by(cell => plan.channels(cell).size) {
    invariant not winners.is_empty() or identical(plan, filled)
    invariant identical(plan.scenario, old plan.scenario) and nobody_loses(old plan, plan)
    invariant every winner in winners { plan.unmet(winner) < (old plan).unmet(winner) }

    if make_room(edit plan, cell, edit searches) { winners.push(cell) }
  }

  winners
}

// Goes on patching after these cells have had channels from their neighbors, until no more can be
// won. That may free a channel for others, so only a pass with no winners is the last.
pub fn patch_after(edit plan: Plan, cells: [Cell], take winners: List<Cell>) {
  proved require not winners.is_empty()
  claim nobody_loses(old plan, plan)
  claim every cell in cells { plan.is_filled(cell) }
  claim never panics
  claim terminates

  // An air that no longer suits the scenario may take hundreds of passes, so a re-plan's only visit
  // the cells that a win could help. A winner's neighbor lets a channel go, which that cell's
  // neighbor may move to, which makes room for a third. A plan that's made afresh visits them all,
  // since leaving any out could change which channels it gets.
  is_local = not plan.air.is_empty()
  index = Nearby.of(if is_local { cells } else { [] }, 3 * (plan.scenario.reuse - 1) + 1)
  loop {
    decreases shortfall(plan, plan.scenario.needs.keys())

    spec start = plan
    winners = if is_local {
      patch_once(edit plan, index.around(winners))
    } else {
      patch_once(edit plan, cells)
    }

    if winners.is_empty() { break }
    prove plan.unmet(winners[0]) < start.unmet(winners[0]) and plan.scenario.needs.has(winners[0])
    proof a_win_cuts_the_shortfall(start, plan, plan.scenario.needs.keys())
  }

  // This should find nothing. It's here so that no rule depends on which cells were visited.
  if is_local { fill(edit plan, cells) }
}

// Patches the plan until no more can be won. No cell ends with fewer channels than it had.
pub fn patch(edit plan: Plan, cells: [Cell]) {
  claim nobody_loses(old plan, plan)
  claim every cell in cells { plan.is_filled(cell) }
  claim if is_frozen(old plan) { identical(plan, old plan) }
  claim never panics
  claim terminates

  winners = patch_once(edit plan, cells)
  if not winners.is_empty() { patch_after(edit plan, cells, winners) }
}
