import ./drawn { Few, SmallChannel, SmallReuse, Spot, Statement, distance, with_valid_lines }
import ./hex { Cell }
import ./changes { changes }
import ./parse { parse, parse_air }
import ./report { report, saved_text }

type Small = Int where -4 <= it <= 4

// Writes a scenario from the statements, and leaves out those that would be refused.
fn scenario_of(
  channel_count: SmallChannel,
  reuse: SmallReuse,
  statements: [Statement],
) -> Scenario {
  start = "channels {channel_count}\nreuse {reuse}\ndemand 1 at 0,0 radius 3\n"
  parse(with_valid_lines(start, statements.map(statement => statement.line())))
}

test "every rule holds, and no cell is short of a channel that it could take" (
  channel_count: SmallChannel,
  reuse: SmallReuse,
  statements: List<Statement>,
) {
  set_time_limit(120s)
  scenario = scenario_of(channel_count, reuse, statements)
  plan = solve(scenario).plan
  cells = scenario.needs.keys()
  expect scenario.pins.all(pin => plan.channels(pin.cell).has(pin.channel))
  for cell, need in scenario.needs {
    assigned = plan.channels(cell)
    close = cells.filter(other => other != cell and distance(cell, other) < reuse)
    allowed = List.filled_by(channel_count, index => index + 1).filter(channel => {
      need.forbidden.spans.all(span => channel < span.first or channel > span.last)
        and close.all(other => not plan.channels(other).has(channel))
    })

    expect assigned.all(channel => allowed.has(channel)) and Set.of(assigned).size == assigned.size
    expect assigned.size == min(need.demand, allowed.size)
    expect assigned.size + plan.unmet(cell) == need.demand
  }
}

// Takes every step but the last, with no allowance.
fn before_dark_cells(scenario: Scenario, air: Air? = none) -> Solution {
  ranked = ranked_lattices(scenario, air)
  var solution = lay_and_patch(scenario, air, 0, ranked[0].lattice)
  try_other_lattices(edit solution, scenario, air, 0, ranked[1..])
  solution
}

test "serving dark cells keeps the pattern, darkens no cell and otherwise changes nothing" (
  channel_count: SmallChannel,
  reuse: SmallReuse,
  statements: List<Statement>,
) {
  set_time_limit(120s)
  scenario = scenario_of(channel_count, reuse, statements)
  before = before_dark_cells(scenario)
  after = solve(scenario)
  expect after.pattern == before.pattern

  cells = scenario.needs.keys()
  lit_before = Set.of(cells.filter(cell => before.plan.channels(cell).size > 0))
  lit_after = Set.of(cells.filter(cell => after.plan.channels(cell).size > 0))
  expect lit_after.has_all(lit_before)
  if lit_after == lit_before {
    expect cells.all(cell => after.plan.channels(cell) == before.plan.channels(cell))
  }
}

// Returns each cell's channels, with the cells in order of q and then r.
fn outcome(text: Str) -> Text {
  plan = solve(parse(text)).plan
  "{plan.scenario.needs.keys().sorted().map(cell => plan.channels(cell).sorted())}"
}

test "a busy cell doesn't starve its neighbor" {
  expect outcome("channels 3\nreuse 2\ndemand 9 at 0,0\ndemand 1 at 1,0") == "[[1, 3], [2]]"
}

test "pins that only just keep the rules are accepted, in any order" {
  pins = each("pin 1 3 1 at 0,0\npin 1 at 2,0", "pin 1 at 2,0\npin 3 at 0,0\npin 1 3 at 0,0")
  setting = "channels 3\nreuse 2\ndemand 2 at 0,0\ndemand 1 at 2,0\nforbid 2 at 0,0\n"
  expect outcome(setting + pins) == "[[1, 3], [1]]"
}

test "the largest numbers take no longer than small ones" {
  far = "demand 1 at -1000000000,-1000000000\ndemand 1 at 1000000000,1000000000"
  expect outcome("channels 1000000000\nreuse 1000000000\n{far}") == "[[1], [1]]"
  expect outcome("channels 2\nreuse 1\ndemand 1000000000 at 0,0") == "[[1, 2]]"
  expect outcome("channels 1000000000\nreuse 2\ndemand 2 at 0,0\nforbid 1-999999999 at 0,0")
    == "[[1000000000]]"
  expect outcome(
    "channels 1000000000\nreuse 2\ndemand 1000000000 at 0,0\nforbid 2-1000000000 at 0,0"
  ) == "[[1]]"
}

type Vast = Int where 1_000_000 <= it <= 1_000_000_000

test "a vast demand costs no time if few channels are allowed" (
  demand: Vast,
  first: Vast,
  more: Few,
) {
  last = min(first + more, 1_000_000_000)
  text = "channels {last}\nreuse 2\ndemand {demand} at 0,0\nforbid 1-{first - 1} at 0,0"
  expect outcome(text) == "[{List.filled_by(last - first + 1, index => first + index)}]"
}

test "a channel for each group and each unit of the highest demand is always enough" (
  areas: List<(Few, Small, Small, Few)>,
) {
  (reuse, groups) = each((1, 1), (2, 3), (3, 7), (4, 12))
  var text = "reuse {reuse}\ndemand 1 at 0,0 radius 5\n", highest = 1
  for (demand, q, r, radius) in areas {
    text += "demand {demand} at {q},{r} radius {radius}\n"
    highest = max(highest, demand)
  }

  expect solve(parse("{text}channels {groups * highest}")).plan.total_unmet() == 0
}

test "finds the lattice that suits the pins, or a narrow map" {
  map = each(
    "channels 7\ndemand 1 at 0,0 radius 5\npin 3 at 0,0\npin 3 at 2,1",
    "channels 7\ndemand 1 at 0,0 radius 5\npin 3 at 0,0\npin 3 at 1,2",
    "channels 3\ndemand 1 at 0,0 to 40,0",
  )
  expect solve(parse("reuse 3\n{map}")).plan.total_unmet() == 0
}

test "the order of the cells in the scenario makes no difference" {
  setting = "channels 4\nreuse 3\n"
  expect outcome(setting + "demand 2 at 0,0 radius 1\ndemand 2 at 3,0 radius 1")
    == outcome(setting + "demand 2 at 3,0 radius 1\ndemand 2 at 0,0 radius 1")
}

test "a lattice that's given is used, even if another would do better" {
  solution = solve(parse("channels 7\nreuse 3\nlattice 3,0 0,3\ndemand 1 at 0,0 radius 6"))
  expect solution.pattern.lattice == Lattice { u: Cell { q: 3, r: 0 }, v: Cell { q: 0, r: 3 } }
  expect solution.pattern.groups.size == 9 and solution.plan.total_unmet() > 0
}

// Plans one scenario afresh, saves it, and re-plans another from that.
fn replanned(before: Str, after: Str) -> Plan {
  air = parse_air(saved_text(solve(parse(before)).plan))
  solve(parse(after), air).plan
}

fn expect_continued(before: Str, more_map: Str) {
  plan = replanned(before, before + more_map)
  expect plan.total_unmet() == 0 and changes(plan).all(change => change.kind is :added)
}

test "enlarging a map continues its pattern, however little of it was on the air" (
  old_areas: List<(Spot, Few)>,
  first: Spot,
  spare: Few,
) {
  set_time_limit(120s)
  (setting, groups) = each(
    ("reuse 1", 1),
    ("reuse 2", 3),
    ("reuse 3", 7),
    ("reuse 4", 12),
    ("reuse 3\nlattice 4,0 1,3", 12),
  )
  demand = each(1, 2)
  var text = "{setting}\nchannels {groups * demand + spare}\ndemand {demand} at {first.cell()}\n"
  for (spot, radius) in old_areas.first_items(3) {
    text += "demand {demand} at {spot.cell()} radius {radius}\n"
  }

  expect_continued(text, "demand {demand} at 2,1 radius 7")
}

test "a narrow map's pattern is continued" {
  row = "channels 3\nreuse 3\ndemand 1 at 0,0 to {each(0, 2, 3, 20)},0\n"
  expect_continued(row, "demand 1 at -30,0 to 30,0")
}

test "a few cells on the air don't tie a large map to a lattice that suits it badly" {
  row = "reuse 3\nchannels 3\ndemand 1 at 0,0 to 5,0"
  plan = replanned(row, "reuse 3\nchannels 7\ndemand 1 at 30,0 radius 12")
  expect plan.total_unmet() == 0
}

test "a pattern with over a thousand channels is continued" {
  expect_continued(
    "channels 1200\nreuse 2\ndemand 400 at 0,0 to 1,0\n",
    "demand 400 at 0,0 radius 2",
  )
}

test "new cells follow the lattice and the channels that the pins once called for" {
  setting = "channels 7\nreuse 3\ndemand 1 at 0,0 radius 3\n"
  pins = "pin 5 at 0,0\npin 5 at {each("2,1", "1,2")}"
  expect replanned(setting + pins, setting + "demand 1 at 5,5 radius 9").total_unmet() == 0
}

test "a group whose channel is now banned everywhere gets a spare one" {
  setting = "channels 8\nreuse 3\ndemand 1 at 0,0 radius 6\n"
  plan = replanned(setting, setting + "forbid 3 at 0,0 radius 6")
  expect plan.total_unmet() == 0
  expect changes(plan).all(change => change.channel == if change.kind is :added { 8 } else { 3 })
}

test "with nothing on the air, the plan is the one that's made afresh" (
  channel_count: SmallChannel,
  reuse: SmallReuse,
  statements: List<Statement>,
) {
  set_time_limit(120s)
  scenario = scenario_of(channel_count, reuse, statements)
  expect saved_text(solve(scenario, Set()).plan) == saved_text(solve(scenario).plan)
}

test "holds change nothing in a plan that's made afresh" (
  channel_count: SmallChannel,
  reuse: SmallReuse,
  statements: List<Statement>,
) {
  set_time_limit(120s)
  with_holds = solve(scenario_of(channel_count, reuse, statements))
  without =
    solve(scenario_of(channel_count, reuse, statements.filter(line => line is not :hold(_))))
  expect report(with_holds, :list) == report(without, :list)
  expect saved_text(with_holds.plan) == saved_text(without.plan)
}

// A channel of 0 stands for none.
data Site { is_busy: Bool, on_air: Few, banned: Few }

test "an allowance changes nothing if all demand is met without it, and nothing is given up" (
  row: [Site; 5],
) {
  set_time_limit(120s)
  var text = "channels {each(4, 5)}\nreuse 2\n", air = ""
  for q, site in row {
    text += "demand {1 + Int(site.is_busy)} at {q},0\n"
    if site.banned > 0 { text += "forbid {site.banned} at {q},0\n" }
    if site.on_air > 0 { air += "{q},0 {site.on_air}\n" }
  }

  without = solve(parse(text), parse_air(air))
  printed = report(without, :list)
  if not printed.contains("Unmet demand: none") or printed.contains("given up") { return }
  for allowance in [1, 1_000_000_000] {
    retuned = solve(parse(text), parse_air(air), allowance)
    expect report(retuned, :list) == printed
    expect saved_text(retuned.plan) == saved_text(without.plan)
  }
}

test "an allowance changes nothing if serving a dark cell leads to all demand being met" {
  scenario = parse(
    "channels 6\nreuse 3\ndemand 1 at 0,0 to 0,1\ndemand 1 at 1,2\ndemand 1 at 2,0 to 3,1\n"
      + "demand 2 at 3,1\ndemand 1 at 3,2\ndemand 0 at 2,2\ndemand 0 at 1,0 to 1,1\ndemand 0 at 0,2"
  )
  air = parse_air("0,0 5\n0,1 1 2\n1,2 2\n2,1 4\n2,2 2\n")
  expect before_dark_cells(scenario, air).plan.total_unmet() > 0
  without = solve(scenario, air)
  expect without.plan.total_unmet() == 0
  expect report(solve(scenario, air, allowance: 2), :list) == report(without, :list)
}
