// Makes a plan for a scenario.
import ./patch
import ./plan { Plan }
import ./scenario { Scenario }

// This fails only if the pins break a rule.
pub fn solve(scenario: Scenario) -> Plan {
  // Plan's own claims give the other rules, once it's known to be a plan for this scenario.
  claim if succeeds { identical(result.scenario, scenario) }
  claim if succeeds {
    every pin in scenario.pins { result.holds(pin.cell, pin.channel) }
  }

  var plan = Plan(scenario)
  patch.fill(edit plan, scenario.needs.keys().sorted())
  plan
}
