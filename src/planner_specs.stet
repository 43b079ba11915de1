// The words that the planner's claims use, and the lemmas that prove them. None of this runs.
part of planner

// What's true of a solution once it's patched, and stays true through the steps after that.
spec fn is_solution_for(
  solution: Solution,
  scenario: Scenario,
  air: Air?,
  allowance: Count,
) -> Bool {
  is_plan_for(solution.plan, scenario)
    and is_ready(solution, scenario)
    and starts_from(solution.plan, air, allowance)
    and if allowance == 0 { repeats_a_saved_plan(solution.plan, scenario, air) }
}

// No dark cell can take a channel.
spec fn serves_all_it_can(plan: Plan) -> Bool {
  every cell: Cell { not can_be_served(plan, cell, spared: :nothing) }
}

// The pins are kept, and no cell is short of a channel that it could take. Plan's own claims give
// the other rules, once it's known to be a plan for this scenario.
spec fn is_plan_for(plan: Plan, scenario: Scenario) -> Bool {
  identical(plan.scenario, scenario)
    and every pin in scenario.pins { plan.has(pin.cell, pin.channel) }
    and every cell, _ in scenario.needs { plan.is_filled(cell) }
}

// Serving dark cells relies on this: the pattern lists every cell, and the plan knows just the
// scenario's pins.
spec fn is_ready(solution: Solution, scenario: Scenario) -> Bool {
  (every cell, _ in scenario.needs { solution.pattern.has(cell) })
    and has_pins_of(solution.plan, scenario)
}

spec fn has_pins_of(plan: Plan, scenario: Scenario) -> Bool {
  every cell: Cell, channel: Channel {
    plan.pinned.has((cell, channel))
      == any pin in scenario.pins { pin.cell == cell and pin.channel == channel }
  }
}

// The plan knows just what was on the air, and the allowance that was given.
spec fn starts_from(plan: Plan, air: Air?, allowance: Count) -> Bool {
  if air is some(given) {
    plan.allowance == allowance and every cell: Cell, channel: Channel {
      plan.air.has((cell, channel)) == given.has((cell, channel))
    }
  }
}

// The air is an earlier plan for the same scenario. Of that plan, this asks only what `solve`
// claims of its own.
spec fn is_saved_from(air: Air?, earlier: Plan, scenario: Scenario) -> Bool {
  air is some(given)
    and (every cell: Cell, channel: Channel {
      given.has((cell, channel)) == earlier.has(cell, channel)
    })
    and is_plan_for(earlier, scenario)
    and has_pins_of(earlier, scenario)
    and serves_all_it_can(earlier)
}

spec fn repeats_a_saved_plan(plan: Plan, scenario: Scenario, air: Air?) -> Bool {
  every earlier: Plan {
    if is_saved_from(air, earlier, scenario) { plan.has_same_channels(earlier) }
  }
}

proof fn a_valid_air_is_all_kept(kept: Plan, earlier: Plan) {
  require identical(kept.scenario, earlier.scenario), kept.is_within(earlier)
  require kept.drops_have_cause()
  require every cell: Cell, channel: Channel {
    if earlier.has(cell, channel) {
      kept.has(cell, channel) or kept.not_kept.has((cell, channel))
    }
  }

  claim kept.has_same_channels(earlier)

  prove every cell: Cell, channel: Channel {
    if earlier.has(cell, channel) { kept.has(cell, channel) }
  } by {
    part_is_smaller(kept, earlier, cell)
  }
}

proof fn the_same_channels_leave_the_same_work(plan: Plan, earlier: Plan) {
  require identical(plan.scenario, earlier.scenario), plan.has_same_channels(earlier)
  require every pair: (Cell, Channel) { plan.pinned.has(pair) == earlier.pinned.has(pair) }
  claim every cell: Cell {
    if earlier.is_filled(cell) { plan.is_filled(cell) }
  }

  claim every cell: Cell {
    if can_be_served(plan, cell, spared: :nothing) {
      can_be_served(earlier, cell, spared: :nothing)
    }
  }

  prove every cell: Cell { plan.channels(cell).size == earlier.channels(cell).size } by {
    part_is_smaller(plan, earlier, cell)
    part_is_smaller(earlier, plan, cell)
  }
}

// `kept` has just the pins and what was kept of the air.
proof fn a_saved_plan_is_kept_and_frozen(kept: Plan, scenario: Scenario, air: Air?) {
  require identical(kept.scenario, scenario), has_pins_of(kept, scenario)
  require kept.drops_have_cause(), kept.moved.is_empty()
  require every cell: Cell, channel: Channel {
    pair = (cell, channel)
    kept.has(cell, channel)
      == (kept.pinned.has(pair) or (kept.air.has(pair) and not kept.not_kept.has(pair)))
  }

  claim every earlier: Plan {
    if starts_from(kept, air, 0) and is_saved_from(air, earlier, scenario) {
      kept.has_same_channels(earlier) and is_frozen(kept)
    }
  } by {
    if starts_from(kept, air, 0) and is_saved_from(air, earlier, scenario) {
      a_valid_air_is_all_kept(kept, earlier)
      the_same_channels_leave_the_same_work(kept, earlier)
    }
  }
}

proof fn a_repeated_plan_has_nobody_to_serve(plan: Plan, scenario: Scenario, air: Air?) {
  require is_plan_for(plan, scenario), has_pins_of(plan, scenario)
  claim every earlier: Plan {
    if is_saved_from(air, earlier, scenario) and plan.has_same_channels(earlier) {
      serves_all_it_can(plan)
    }
  } by {
    if is_saved_from(air, earlier, scenario) and plan.has_same_channels(earlier) {
      the_same_channels_leave_the_same_work(plan, earlier)
    }
  }
}
