import ./drawn {
  Few, LowChannel, Shape, SmallChannel, SmallReuse, Spot, Statement, with_valid_lines,
}
import ./lattice { candidates }
import ./parse { parse }

const origin = Cell { q: 0, r: 0 }

// Returns the plan as it is before any patching.
fn laid(text: Str) -> Plan {
  scenario = parse(text)
  var plan = Plan(scenario), pattern = Pattern(candidates(scenario.reuse)[0], scenario)
  pattern.lay(edit plan)
  plan
}

test "meets an even demand with no channel to spare, and repeats along both vectors" {
  (reuse, groups) = each((1, 1), (2, 3), (3, 7), (4, 12), (5, 19))
  demand = each(1..=3)
  plan = laid("channels {groups * demand}\nreuse {reuse}\ndemand {demand} at 0,0 radius 8")
  expect plan.total_unmet() == 0
  lattice = candidates(reuse)[0]
  for cell, _ in plan.scenario.needs {
    for vector in [lattice.u, lattice.v] {
      repeat = Cell { q: cell.q + vector.q, r: cell.r + vector.r }
      if plan.scenario.needs.has(repeat) { expect plan.channels(repeat) == plan.channels(cell) }
    }
  }
}

test "leaves busy cells to be patched, and uses the lowest channels" {
  plan = laid("channels 30\nreuse 3\ndemand 1 at 0,0 radius 4\ndemand 3 at 1,1 radius 1")
  expect plan.total_unmet() == 14
  expect plan.scenario.needs.all((cell, _) => plan.channels(cell) is [channel] and channel <= 7)
}

test "fits around pins and bans" {
  channel = each(1..=5)
  plan = laid(
    "channels 7\nreuse 3\ndemand 1 at 0,0 radius 5\npin {channel} at 2,0\npin 7 at -3,3\n"
      + "forbid 1-5 at 0,0\nforbid 6-7 at 1,0"
  )
  expect plan.total_unmet() == 0 and plan.channels(origin) == [6]
}

test "a pinned channel is its group's, even with channels to spare" {
  plan = laid("channels 20\nreuse 3\ndemand 1 at 0,0 radius 4\npin 15 at 2,1")
  expect plan.channels(origin) == [15]
}

test "scarce channels go to the largest groups" {
  // The middle cell is a group by itself, and the ring is two groups of three.
  plan = laid("channels 2\nreuse 2\ndemand 1 at 0,0 radius 1")
  expect plan.total_unmet() == 1 and plan.unmet(origin) == 1
}

test "channels that are banned everywhere don't leave one group with nothing" {
  plan = laid("channels 6\nreuse 2\ndemand 2 at 0,0 radius 3\nforbid 1-2 at 0,0 radius 3")
  expect plan.scenario.needs.all((cell, _) => plan.channels(cell).size >= 1)
}

test "a small group isn't left with nothing so that a larger one can have two" {
  plan = laid("channels 6\nreuse 2\ndemand 2 at 0,0 radius 1\nforbid 1-3 at 0,0 radius 1")
  expect plan.scenario.needs.all((cell, _) => plan.channels(cell).size == 1)
}

test "no group goes without while another has two, one of which it could use" (
  map: Shape,
  more_demand: Few,
  banned: (SmallChannel, Few),
  statements: List<Statement>,
) {
  set_time_limit(120s)
  var text = "channels 16\nreuse {each(2, 3)}\n" + Statement.demand(4, map).line()
  text += "demand {2 + more_demand} at 0,0 radius 1\n"
  text += "forbid {banned.0}-{banned.0 + banned.1} at 0,0 radius 20\n"
  scenario = parse(with_valid_lines(text, statements.map(statement => statement.line())))
  start = Plan(scenario)
  var plan = Plan(scenario), pattern = Pattern(candidates(scenario.reuse)[0], scenario)
  pattern.lay(edit plan)
  groups = pattern.groups.values()
  spare = groups.filter(group => group.channels.size > 1).flat_map(group => group.channels)
  for group in groups.filter(group => group.channels.is_empty()) {
    expect group.cells.all(cell => spare.all(channel => start.refusal(cell, channel) is not none))
  }
}

test "finds the channels that aren't banned, however high they are" {
  plan = laid(
    "channels 2007\nreuse 3\ndemand 1 at 0,0 radius 10\nforbid 1-2000 at 0,0 radius 10\n"
      + "pin 2005 at 1,1\npin 2001 at -3,2"
  )
  expect plan.total_unmet() == 0
}

type Gap = Int where 1 <= it <= 100_000_000

test "finds a pattern that suits the pins and bans, whatever its channels' numbers" (
  gaps: [Gap; 7],
  pinned: List<Spot>,
  is_rest_banned: Bool,
) {
  // Each of the seven groups has a channel. The rest may be banned in all but two corners.
  var text = "channels 1000000000\nreuse 3\ndemand 1 at -4,-4 to 4,4\n", owned = List<Int>()
  for gap in gaps {
    previous = owned.last() else 0
    owned.push(previous + gap)
    if is_rest_banned and gap > 1 {
      text += "forbid {previous + 1}-{previous + gap - 1} at 0,0 radius 7\n"
    }
  }

  if is_rest_banned { text += "forbid {owned[6] + 1}-1000000000 at 0,0 radius 8\n" }
  for spot in pinned {
    text += "pin {owned[(spot.q + 5 * spot.r).floor_mod(7)]} at {spot.cell()}\n"
  }

  plan = laid(text)
  expect plan.total_unmet() == 0 and plan.channels_in_use().size == 7
}

test "deals more slots than fit in a batch" {
  expect laid("channels 1200\nreuse 2\ndemand 400 at 0,0 radius 1").total_unmet() == 0
}

// A slow model, which asks the plan about each cell of the group.
fn model_misfit(plan: Plan, group: Group, channel: Channel) -> Misfit {
  short = group.cells.filter(cell => plan.unmet(cell) > 0)
  left_out =
    short.count(cell => not plan.has(cell, channel) and plan.refusal(cell, channel) is not none)
  is_at_home = group.cells.any(cell => plan.pinned.has((cell, channel)))
  Misfit {
    cost: 2 * left_out + Int(not is_at_home),
    is_useless: not short.is_empty() and left_out == short.size and not is_at_home,
  }
}

test "how badly each channel suits each group agrees with a slow model" (
  reuse: SmallReuse,
  pins: List<(Spot, LowChannel)>,
  statements: List<Statement>,
) {
  set_time_limit(120s)
  start = "channels 12\nreuse {reuse}\ndemand 2 at -4,-4 to 4,4\n"
  lines = pins.map(((spot, channel)) => "pin {channel} at {spot.cell()}\n")
    + statements.map(statement => statement.line())
  plan = Plan(parse(with_valid_lines(start, lines)))
  pattern = Pattern(candidates(reuse)[0], plan.scenario)
  pool: List<Channel> = [1, 2, 4, 5, 7, 12]
  pin_costs = PinCosts(plan, pattern.lattice, pool)
  for id, group in pattern.groups {
    expect misfits(plan, pattern, id, pool, pin_costs)
      == pool.map(channel => model_misfit(plan, group, channel))
  }
}
