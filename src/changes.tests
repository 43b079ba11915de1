import ./parse { parse, parse_air }

const cell = Cell { q: 0, r: 0 }

// The cell keeps channel 1, and has no room for channel 2.
fn on_air() -> Plan {
  var plan = Plan(parse("channels 2\nreuse 2\ndemand 1 at 0,0"))
  plan.keep_all(parse_air("0,0 1 2"), allowance: 2)
  plan
}

fn listed(plan: Plan) -> Text {
  changes(plan).map(change => "{change.channel} {change.kind.label()}").join(", ")
}

test "a channel that comes back isn't listed, and one that leaves twice has its last reason" {
  var plan = on_air()
  expect listed(plan) == "2 over demand"
  plan.release(cell, 1, :moved)
  plan.assign(cell, 2)
  expect listed(plan) == "1 moved"
  plan.release(cell, 2, :moved)
  plan.assign(cell, 1)
  expect listed(plan) == "2 moved"
  plan.release(cell, 1, :given_up)
  expect listed(plan) == "1 given up, 2 moved"
}
