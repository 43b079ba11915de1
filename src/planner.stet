// Makes a plan for a scenario: the pins first, then what's on the air, then a repeating pattern,
// then patches, and last the cells that still have no channel.
part planner_specs

import ./channels { Channel }
import ./dark { can_be_served, serve_dark_cells }
import ./hex { Cell, Count }
import ./lattice { Lattice, candidates }
import ./patch { is_frozen, patch }
import ./pattern { Pattern, fit }
import ./plan { Plan, part_is_smaller, pins_keep_rules }
import ./scenario { Air, Scenario }

pub data Solution { pattern: Pattern, plan: Plan, is_replan: Bool }

fn solve_with(scenario: Scenario, air: Air?, allowance: Count, lattice: Lattice) -> Solution {
  claim succeeds == pins_keep_rules(scenario)
  claim if succeeds {
    is_plan_for(result.plan, scenario)
      and is_ready(result, scenario)
      and starts_from(result.plan, air, allowance)
  }

  claim if succeeds and allowance == 0 { repeats_a_saved_plan(result.plan, scenario, air) }

  var plan = Plan(scenario), pattern = Pattern(lattice, scenario)
  if air is some(given) { plan.keep_all(given, allowance) }
  prove every earlier: Plan {
    if allowance == 0 and is_saved_from(air, earlier, scenario) {
      plan.has_same_channels(earlier) and is_frozen(plan)
    }
  } by {
    if allowance == 0 and is_saved_from(air, earlier, scenario) {
      a_valid_air_is_all_kept(plan, earlier)
      the_same_channels_leave_the_same_work(plan, earlier)
    }
  }

  pattern.lay(edit plan)

  // The cells of a group don't get in each other's way, so in this order patches pack tightly too.
  patch(edit plan, pattern.cells())
  Solution { pattern, plan, is_replan: air is not none }
}

// Says whether the pins and on-air channels around a cell leave it fewer channels than its demand.
fn is_boxed_in(plan: Plan, cell: Cell) -> Bool {
  need = plan.scenario.needs[cell]
  var open_count = 0, channel = need.forbidden.first_outside(1)
  while open_count < need.demand {
    if channel > plan.scenario.channel_count { return true }
    is_closed = plan.blockers(cell, channel).any(other => {
      other != cell and (plan.pinned.has((other, channel)) or plan.air.has((other, channel)))
    })

    if not is_closed { open_count += 1 }
    channel = need.forbidden.first_outside(channel + 1)
  }

  false
}

// If this is true, no lattice meets all demand while the on-air channels stay where they are.
fn has_boxed_in_cell(plan: Plan) -> Bool {
  plan.scenario.needs.any((cell, _) => plan.unmet(cell) > 0 and is_boxed_in(plan, cell))
}

// Returns the plan that leaves the least unmet, of those from each lattice. A trial is only of use
// if it meets all demand, so it stops once it can't.
fn best_patched(
  scenario: Scenario,
  air: Air?,
  allowance: Count,
  is_trial: Bool = false,
) -> Solution {
  claim succeeds == pins_keep_rules(scenario)
  claim if succeeds {
    is_plan_for(result.plan, scenario)
      and is_ready(result, scenario)
      and starts_from(result.plan, air, allowance)
  }

  claim if succeeds and allowance == 0 { repeats_a_saved_plan(result.plan, scenario, air) }

  lattices: List<Lattice> = if scenario.lattice is some(given) {
    [given]
  } else {
    candidates(scenario.reuse)
  }

  // The lattice that fits the air best goes first. Another is only worth the time if it fits
  // perfectly, as all do with no air, or if more is unmet than there was on the air.
  on_air = air?.keys() else []
  ranked = lattices.map(lattice => (lattice, fit(lattice, on_air))).sorted_by(pair => -pair.1)
  var best = solve_with(scenario, air, allowance, ranked[0].0)
  for (lattice, its_fit) in ranked[1..] {
    tolerated = if its_fit == on_air.size { 0 } else { on_air.size }
    if best.plan.total_unmet() <= tolerated or (is_trial and has_boxed_in_cell(best.plan)) { break }
    other = solve_with(scenario, air, allowance, lattice)
    if other.plan.total_unmet() < best.plan.total_unmet() { best = other }
  }

  best
}

// All demand is met, and each on-air channel that was given up has come back.
fn needs_no_retuning(plan: Plan) -> Bool {
  plan.total_unmet() == 0 and plan.released.all((pair, _) => plan.is_user(pair.0, pair.1))
}

// Returns the re-plan that's made with no allowance, if it needs no retuning.
fn without_retuning(scenario: Scenario, air: Air) -> Solution? {
  claim succeeds == pins_keep_rules(scenario)
  claim if succeeds and result is some(solution) {
    is_plan_for(solution.plan, scenario)
      and is_ready(solution, scenario)
      and starts_from(solution.plan, air, 0)
      and needs_no_retuning(solution.plan)
      and every cell: Cell { not can_be_served(solution.plan, cell) }
  }

  var solution = best_patched(scenario, air, 0, is_trial: true)
  if has_boxed_in_cell(solution.plan) { return none }
  serve_dark_cells(edit solution.plan, solution.pattern.cells())
  if needs_no_retuning(solution.plan) { solution } else { none }
}

// Returns the plan to print. It fails only if the pins break a rule.
pub fn solve(scenario: Scenario, air: Air? = none, allowance: Count = 0) -> Solution {
  claim succeeds == pins_keep_rules(scenario)
  claim if succeeds {
    is_plan_for(result.plan, scenario) and is_ready(result, scenario)
  }

  // The allowance is only set aside for a plan that has no need of it.
  claim if succeeds {
    starts_from(result.plan, air, allowance)
      or (starts_from(result.plan, air, 0) and needs_no_retuning(result.plan))
  }

  claim if succeeds and allowance == 0 { repeats_a_saved_plan(result.plan, scenario, air) }

  claim if succeeds {
    every cell: Cell { not can_be_served(result.plan, cell) }
  }

  if air is some(given) and allowance > 0 {
    if without_retuning(scenario, given) is some(solution) { return solution }
  }

  // Serving dark cells may leave more unmet, which mustn't sway the choice of lattice.
  var solution = best_patched(scenario, air, allowance)
  prove every earlier: Plan {
    if allowance == 0 and is_saved_from(air, earlier, scenario) {
      every cell: Cell { not can_be_served(solution.plan, cell) }
    }
  } by {
    if allowance == 0 and is_saved_from(air, earlier, scenario) {
      the_same_channels_leave_the_same_work(solution.plan, earlier)
    }
  }

  serve_dark_cells(edit solution.plan, solution.pattern.cells())
  solution
}
