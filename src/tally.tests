import ./drawn { Statement }
import ./parse { parse }

fn needs_of(statements: [Statement]) -> List<Need> {
  lines = statements
    .filter(each_one => each_one is :demand(_, _) | :forbid(_, _))
    .map(kept => kept.line())
  parse("channels 20\nreuse 1\ndemand 1 at -4,-4 to 4,4\n" + lines.join("")).needs.values()
}

test "agrees with asking every cell" (statements: List<Statement>) {
  needs = needs_of(statements)
  tally = Tally(needs)
  for channel in 1..=20 {
    expect tally.forbidding(channel)
      == needs.count(need => need.demand > 0 and need.forbidden.has(channel))
  }
}
