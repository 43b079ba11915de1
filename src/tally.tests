import ./drawn { Statement }
import ./parse { parse }

fn scenario_of(statements: [Statement]) -> Scenario {
  kept = statements.filter(statement => statement is :demand(_, _) | :forbid(_, _))
  lines = kept.map(statement => statement.line())
  parse("channels 20\nreuse 1\ndemand 1 at -4,-4 to 4,4\n" + lines.join(""))
}

type Limit = Int where 0 <= it <= 25

test "agrees with asking every cell" (statements: List<Statement>, limit: Limit) {
  scenario = scenario_of(statements)
  cells = scenario.needs.keys().filter(cell => scenario.needs[cell].demand > 0)
  tally = Tally(scenario, cells)
  for channel in 1..=20 {
    expect tally.forbidding(channel)
      == cells.count(cell => scenario.needs[cell].forbidden.has(channel))
  }

  in_order =
    List<Channel>.filled_by(20, index => index + 1).sorted_by(channel => tally.forbidding(channel))
  expect tally.usable_count() == in_order.count(channel => tally.forbidding(channel) < cells.size)
  expect tally.least_forbidden(limit) == in_order.first_items(limit)
}
