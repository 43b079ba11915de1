// Finds the closest reuse of a channel.
import ./channels { Channel }
import ./hex { Cell, max_number, steps }
import ./nearby { Nearby, Reach, has_no_repeats }
import ./plan { Plan }

pub data Pair { first: Cell, second: Cell }

pub fn Pair.distance(self) -> Int { steps(@first, @second) }

spec fn is_pair_of(pair: Pair, cells: [Cell]) -> Bool {
  cells.has(pair.first) and cells.has(pair.second) and pair.first != pair.second
}

spec fn are_apart(cells: [Cell], distance: Int) -> Bool {
  every a in cells {
    every b in cells { a == b or steps(a, b) >= distance }
  }
}

spec fn distance_or(pair: Pair?, reach: Int) -> Int {
  if pair is some(found) { found.distance() } else { reach }
}

// Returns the closest two cells, if they're fewer than `reach` steps apart.
fn closest_within(cells: [Cell], reach: Reach) -> Pair? {
  proved require has_no_repeats(cells)
  claim if result is some(pair) { is_pair_of(pair, cells) }
  claim are_apart(cells, distance_or(result, reach))

  var seen = Nearby(reach), best: Pair? = none, shortest: Int = reach
  for index, cell in cells {
    invariant seen.reach == reach and shortest == distance_or(best, reach) and shortest <= reach
    invariant every other: Cell { seen.has(other) == cells[..index].has(other) }
    invariant are_apart(cells[..index], shortest)

    rivals = seen.close_to(cell).filter(other => other != cell)
    if rivals.min_by(other => steps(cell, other)) is some(rival) and steps(cell, rival) < shortest {
      best = Pair { first: rival, second: cell }
      shortest = steps(cell, rival)
    }

    seen.add(cell)
  }

  best
}

// Returns the closest two cells that share a channel, or none if it isn't reused.
pub fn closest_reuse(plan: Plan, channel: Channel) -> Pair? {
  claim if result is some(pair) {
    plan.has(pair.first, channel) and plan.has(pair.second, channel) and pair.first != pair.second
  }

  claim every a: Cell, b: Cell {
    if a != b and plan.has(a, channel) and plan.has(b, channel) {
      result is some(pair) and pair.distance() <= steps(a, b)
    }
  }

  // A search that finds nothing shows that the cells are sparse, so one twice as wide is cheap too.
  cells = plan.users_of(channel).sorted()
  var reach: Reach = plan.scenario.reuse + 1
  loop {
    if closest_within(cells, reach) is some(pair) { return pair }
    if reach > 4 * max_number { return none }  // That's the width of the whole grid.
    reach *= 2
  }
}
