// Makes a plan for a scenario, by the steps that README.md lists under "How it plans".
part planner_specs

import ./channels { Channel }
import ./dark { can_be_served, serve_dark_cells }
import ./hex { Cell, Count }
import ./lattice { Lattice, candidates }
import ./patch { is_frozen, patch }
import ./pattern { Pattern, fit }
import ./plan { Plan, part_is_smaller, pins_keep_rules }
import ./scenario { Air, Scenario }

pub data Solution { pattern: Pattern, plan: Plan, is_replan: Bool }

// Returns the plan to print, which moves at most `allowance` on-air channels. It fails only if the
// pins break a rule.
pub fn solve(scenario: Scenario, air: Air? = none, allowance: Count = 0) -> Solution {
  claim succeeds == pins_keep_rules(scenario)
  claim if succeeds { serves_all_it_can(result.plan) }

  // The allowance is only set aside for a plan that has no need of it.
  claim if succeeds {
    is_solution_for(result, scenario, air, allowance)
      or (is_solution_for(result, scenario, air, 0) and needs_no_retuning(result.plan))
  }

  ranked = ranked_lattices(scenario, air)
  if air is not none and allowance > 0 {
    if without_retuning(scenario, air, ranked) is some(solution) { return solution }
  }

  var solution = lay_and_patch(scenario, air, allowance, ranked[0].lattice)
  finish(edit solution, scenario, air, allowance, ranked[1..])
  solution
}

// A lattice, which is only worth the time if the best plan so far has more unmet than `tolerated`.
data Ranked { lattice: Lattice, tolerated: Int }

// Returns the lattices to try, starting with the one that fits the air best. Another is worth
// trying for any shortage if it fits perfectly, as all do with no air. Otherwise more has to be
// unmet than there was on the air.
fn ranked_lattices(scenario: Scenario, air: Air?) -> List<Ranked> {
  lattices: List<Lattice> = if scenario.lattice is some(given) {
    [given]
  } else {
    candidates(scenario.reuse)
  }

  on_air = air?.keys() else []
  fits = lattices.map(lattice => (lattice, fit(lattice, on_air)))
  fits.sorted_by(((_, its_fit)) => -its_fit).map(((lattice, its_fit)) => {
    Ranked { lattice, tolerated: if its_fit == on_air.size { 0 } else { on_air.size } }
  })
}

// Steps 1 to 4: puts in the pins, keeps the air, lays one lattice's pattern and patches it.
fn lay_and_patch(scenario: Scenario, air: Air?, allowance: Count, lattice: Lattice) -> Solution {
  claim succeeds == pins_keep_rules(scenario)
  claim if succeeds { is_solution_for(result, scenario, air, allowance) }

  var plan = Plan(scenario), pattern = Pattern(lattice, scenario)
  if air is some(given) { plan.keep_all(given, allowance) }
  proof a_saved_plan_is_kept_and_frozen(plan, scenario, air)
  pattern.lay(edit plan)

  // The cells of a group don't get in each other's way, so in this order patches pack tightly too.
  patch(edit plan, pattern.cells())
  Solution { pattern, plan, is_replan: air is not none }
}

// Step 5: takes steps 1 to 4 with other lattices, and keeps the plan that leaves the least unmet.
fn try_other_lattices(
  edit best: Solution,
  scenario: Scenario,
  air: Air?,
  allowance: Count,
  others: [Ranked],
) {
  proved require pins_keep_rules(scenario) and is_solution_for(best, scenario, air, allowance)
  claim succeeds and is_solution_for(best, scenario, air, allowance)

  for other in others {
    if best.plan.total_unmet() <= other.tolerated { break }
    rival = lay_and_patch(scenario, air, allowance, other.lattice)
    if rival.plan.total_unmet() < best.plan.total_unmet() { best = rival }
  }
}

// Steps 5 and 6: settles on a lattice, and then serves the dark cells. That may leave more unmet,
// which mustn't sway the choice of lattice.
fn finish(
  edit solution: Solution,
  scenario: Scenario,
  air: Air?,
  allowance: Count,
  others: [Ranked],
) {
  proved require pins_keep_rules(scenario) and is_solution_for(solution, scenario, air, allowance)
  claim succeeds and is_solution_for(solution, scenario, air, allowance)
  claim serves_all_it_can(solution.plan)

  try_other_lattices(edit solution, scenario, air, allowance, others)
  proof a_repeated_plan_has_nobody_to_serve(solution.plan, scenario, air)
  serve_dark_cells(edit solution.plan, solution.pattern.cells())
}

// Tries a re-plan with no allowance, and returns it if it needs no retuning.
fn without_retuning(scenario: Scenario, air: Air?, ranked: [Ranked]) -> Solution? {
  claim succeeds == pins_keep_rules(scenario)
  claim if succeeds and result is some(solution) {
    is_solution_for(solution, scenario, air, 0)
      and serves_all_it_can(solution.plan)
      and needs_no_retuning(solution.plan)
  }

  var solution = lay_and_patch(scenario, air, 0, ranked[0].lattice)

  // No other lattice would help such a cell, and one with a vast shortage is very slow to try.
  if has_boxed_in_cell(solution.plan) { return none }
  finish(edit solution, scenario, air, 0, ranked[1..])
  if needs_no_retuning(solution.plan) { solution } else { none }
}

// All demand is met, and each on-air channel that was given up has come back.
fn needs_no_retuning(plan: Plan) -> Bool {
  plan.total_unmet() == 0 and plan.released.all((pair, _) => plan.has_quickly(pair.0, pair.1))
}

// If this is true, no lattice meets all demand while the on-air channels stay where they are.
fn has_boxed_in_cell(plan: Plan) -> Bool {
  plan.scenario.needs.any((cell, _) => plan.unmet(cell) > 0 and is_boxed_in(plan, cell))
}

// Says whether the pins and on-air channels around a cell leave it fewer channels than its demand.
fn is_boxed_in(plan: Plan, cell: Cell) -> Bool {
  need = plan.scenario.needs[cell]
  var open_count = 0, channel = need.forbidden.first_outside(1)
  while open_count < need.demand {
    if channel > plan.scenario.channel_count { return true }
    is_closed = plan.blockers(cell, channel).any(other => {
      other != cell and (plan.pinned.has((other, channel)) or plan.air.has((other, channel)))
    })

    if not is_closed { open_count += 1 }
    channel = need.forbidden.first_outside(channel + 1)
  }

  false
}
