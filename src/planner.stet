// Makes a plan for a scenario: the pins first, then what's on the air, then a repeating pattern,
// then patches, and last the cells that still have no channel.
import ./channels { Channel }
import ./dark { can_be_served, serve_dark_cells }
import ./hex { Cell }
import ./lattice { Lattice, candidates }
import ./patch { patch }
import ./pattern { Pattern, fit }
import ./plan { Plan, pins_keep_rules }
import ./scenario { Air, Scenario }

pub data Solution { pattern: Pattern, plan: Plan, is_replan: Bool }

// The pins are kept, and no cell is short of a channel that it could take. Plan's own claims give
// the other rules, once it's known to be a plan for this scenario.
spec fn is_plan_for(plan: Plan, scenario: Scenario) -> Bool {
  identical(plan.scenario, scenario)
    and every pin in scenario.pins { plan.holds(pin.cell, pin.channel) }
    and every cell, _ in scenario.needs { plan.is_filled(cell) }
}

// Serving dark cells relies on this: the pattern lists every cell, and the plan knows just the
// scenario's pins.
spec fn is_ready(solution: Solution, scenario: Scenario) -> Bool {
  (every cell, _ in scenario.needs { solution.pattern.has(cell) })
    and every cell: Cell, channel: Channel {
      solution.plan.pinned.has((cell, channel))
        == any pin in scenario.pins { pin.cell == cell and pin.channel == channel }
    }
}

// The plan knows just what was on the air, and the allowance that was given.
spec fn starts_from(plan: Plan, air: Air?) -> Bool {
  if air is some(given) {
    plan.allowance == given.allowance and every cell: Cell, channel: Channel {
      plan.air.has((cell, channel)) == given.channels.has((cell, channel))
    }
  }
}

fn solve_with(scenario: Scenario, air: Air?, lattice: Lattice) -> Solution {
  claim succeeds == pins_keep_rules(scenario)
  claim if succeeds {
    is_plan_for(result.plan, scenario)
      and is_ready(result, scenario)
      and starts_from(result.plan, air)
  }

  var plan = Plan(scenario), pattern = Pattern(lattice, scenario)
  if air is some(given) { plan.keep_all(given) }
  pattern.lay(edit plan)

  // The cells of a group don't get in each other's way, so in this order patches pack tightly too.
  patch(edit plan, pattern.cells())
  Solution { pattern, plan, is_replan: air is not none }
}

// Returns the plan that leaves the least unmet, of those from each lattice.
fn best_patched(scenario: Scenario, air: Air?) -> Solution {
  claim succeeds == pins_keep_rules(scenario)
  claim if succeeds {
    is_plan_for(result.plan, scenario)
      and is_ready(result, scenario)
      and starts_from(result.plan, air)
  }

  lattices: List<Lattice> = if scenario.lattice is some(given) {
    [given]
  } else {
    candidates(scenario.reuse)
  }

  // The lattice that fits the air best goes first. Another is only worth the time if it fits
  // perfectly, as all do with no air, or if more is unmet than there was on the air.
  on_air = air?.channels.keys() else []
  ranked = lattices.map(lattice => (lattice, fit(lattice, on_air))).sorted_by(pair => -pair.1)
  var best = solve_with(scenario, air, ranked[0].0)
  for (lattice, its_fit) in ranked[1..] {
    tolerated = if its_fit == on_air.size { 0 } else { on_air.size }
    if best.plan.total_unmet() <= tolerated { break }
    other = solve_with(scenario, air, lattice)
    if other.plan.total_unmet() < best.plan.total_unmet() { best = other }
  }

  best
}

// Returns the plan to print. It fails only if the pins break a rule.
pub fn solve(scenario: Scenario, air: Air? = none) -> Solution {
  claim succeeds == pins_keep_rules(scenario)
  claim if succeeds {
    is_plan_for(result.plan, scenario)
      and is_ready(result, scenario)
      and starts_from(result.plan, air)
  }

  claim if succeeds {
    every cell: Cell { not can_be_served(result.plan, cell) }
  }

  // Serving dark cells may leave more unmet, which mustn't sway the choice of lattice.
  var solution = best_patched(scenario, air)
  serve_dark_cells(edit solution.plan, solution.pattern.cells())
  solution
}
