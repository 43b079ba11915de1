import ./drawn { Few, LowChannel, Spot, distance, with_valid_lines }
import ./parse { parse, parse_air }
import ./patch { patch }
import ./scenario { Scenario }

const middle = Cell { q: 0, r: 0 }

// Returns a plan for cells in a row, with these channels from -1,0 on.
fn row_plan(lines: Str, assigned: [List<Channel>]) -> Plan {
  var plan = Plan(parse("reuse 2\ndemand 2 at -1,0 to {assigned.size - 2},0\n{lines}"))
  for index, channels in assigned {
    for channel in channels { plan.assign(Cell { q: index - 1, r: 0 }, channel) }
  }

  plan
}

// Returns the row's channels once its dark cells are served.
fn served(lines: Str, assigned: [List<Channel>]) -> List<List<Channel>> {
  var plan = row_plan(lines, assigned)
  cells = plan.scenario.needs.keys()
  serve_dark_cells(edit plan, cells)
  cells.map(cell => plan.channels(cell).sorted())
}

test "a dark cell takes one channel, the lowest of those that the fewest must give up" {
  expect served("channels 2", [[2, 1], [], [2, 1]]) == [[2], [1], [2]]
  expect served("channels 3\nforbid 2 at 1,0", [[1, 2], [], [1, 3]]) == [[1, 3], [2], [1, 3]]
}

test "a dark cell doesn't take a channel that's pinned or forbidden" {
  obstacle = each("pin 1 at 1,0", "forbid 1 at 0,0")
  expect served("channels 2\n{obstacle}", [[1, 2], [], [1, 2]]) == [[1], [2], [1]]
}

test "nobody gives up a channel that's the last of one of them" {
  expect served("channels 2\nforbid 2 at 0,0 to 1,0", [[1, 2], [], [1]]) == [[1, 2], [], [1]]
}

test "a cell with no demand takes nothing" {
  expect served("channels 2\ndemand 0 at 0,0", [[1, 2], [], [1, 2]]) == [[1, 2], [], [1, 2]]
}

test "a cell between two dark ones gives a channel to only one" {
  bans = "forbid 2 at -1,0\nforbid 1 at 1,0"
  expect served("channels 2\n{bans}", [[], [1, 2], []]) == [[1], [2], []]
}

test "what one dark cell frees may let another be served" {
  // Once 0,0 gives up channel 1, 1,0 gets it, and can then spare channel 2 for 2,0. That
  // frees channel 2 for 0,0 too.
  bans = "forbid 2-3 at -1,0\nforbid 1 3 at 2,0"
  expect served("channels 3\n{bans}", [[], [1, 3], [2], []]) == [[1], [2, 3], [1], [2]]
}

test "the search ends at a free channel, however many there are" {
  plan = row_plan("channels 1000000000", [[1, 2], [], [1, 3]])
  expect cheapest_choice(plan, middle)?.channel == 4
}

// Returns each cell's channels once the air is kept and the dark cells are served.
fn served_from(lines: Str, air: Str) -> List<List<Channel>> {
  var plan = Plan(parse("reuse 2\n{lines}"))
  plan.keep_all(parse_air(air))
  cells = plan.scenario.needs.keys()
  serve_dark_cells(edit plan, cells)
  cells.map(cell => plan.channels(cell).sorted())
}

test "a dark cell leaves a held channel alone if it can" {
  row = "channels 4\ndemand 2 at -1,0 to 1,0\nforbid 3-4 at 0,0\nhold -1,0"
  expect served_from(row, "-1,0 1 3\n1,0 2 4") == [[1, 3], [2], [1, 4]]
}

test "two ordinary cells give up a channel before one held cell does" {
  star = "channels 3\ndemand 2 at 0,0\ndemand 2 at -1,0\ndemand 2 at 0,1\ndemand 2 at 1,-1\n"
  expect served_from(star + "forbid 3 at 0,0\nhold -1,0", "-1,0 1 3\n0,1 2 3\n1,-1 2 3")
    == [[2], [1, 3], [1, 3], [1, 3]]
}

test "a held cell gives up a channel to a dark cell that can take no other" {
  row = "channels 2\ndemand 2 at -1,0 to 0,0\nhold -1,0"
  expect served_from(row, "-1,0 1 2") == [[2], [1]]
}

test "a held cell gives up nothing if serving another dark cell makes that needless" {
  // At its first turn, 0,0 could only take channel 1 from the held cell. But 2,0 gives up channel 3
  // to 3,0, so 1,0 gets it, and can then spare channel 2.
  row = "channels 5\ndemand 2 at -1,0 to 3,0\nhold -1,0\n"
  bans = "forbid 3-5 at 0,0\nforbid 1 4-5 at 1,0\nforbid 1-2 at 2,0\nforbid 1-2 4-5 at 3,0"
  expect served_from(row + bans, "-1,0 1 5\n1,0 2\n2,0 3 4") == [[1, 5], [2], [3], [4, 5], [3]]
}

// A slow model of one cell's turn, from the rules in NOTES.md. It returns every cell's channels.
fn model_turn(plan: Plan, cell: Cell, may_take_held: Bool) -> Map<Cell, List<Channel>> {
  Scenario { channel_count, reuse, needs, pins, .. } = copy plan.scenario
  var assigned = Map.of(needs.keys(), other => (other, copy plan.channels(other)))
  if needs[cell].demand == 0 or assigned[cell].size > 0 { return assigned }

  close = needs.keys().filter(other => distance(cell, other) < reuse)
  var choices = List<(Int, Int, Int, Channel)>()
  for channel in 1..=channel_count {
    if needs[cell].forbidden.spans.any(span => span.first <= channel <= span.last) { continue }
    givers = close.filter(other => assigned[other].has(channel))
    if pins.any(pin => pin.channel == channel and givers.has(pin.cell)) { continue }
    if givers.any(giver => assigned[giver].size < 2) { continue }
    retuned = givers.filter(giver => plan.air.has((giver, channel)))
    held_count = retuned.count(giver => plan.scenario.held.has(giver))
    if may_take_held or held_count == 0 {
      choices.push((held_count, retuned.size, givers.size, channel))
    }
  }

  (_, _, _, taken) = choices.min() else return assigned
  for other in close { assigned[other].retain(channel => channel != taken) }
  assigned[cell].push(taken)
  assigned
}

fn expect_model_turn(edit plan: Plan, cell: Cell, may_take_held: Bool) {
  expected = model_turn(plan, cell, may_take_held)
  is_served = expected[cell] != plan.channels(cell)
  expect serve(edit plan, cell, if may_take_held { :nothing } else { :held }) == is_served
  expect expected.all((other, channels) => plan.channels(other) == channels)
}

test "each cell's turn agrees with a slow model" (
  more_channels: Few,
  bans: List<(Spot, LowChannel)>,
  pins: List<(Spot, LowChannel)>,
  busy: List<Spot>,
  holds: List<Spot>,
  on_air: List<(Spot, LowChannel)>,
  may_take_held: Bool,
) {
  set_time_limit(120s)
  start = "channels {2 + more_channels}\nreuse {each(2, 3)}\ndemand 3 at -4,-4 to 4,4\n"
  lines = bans.map(((spot, channel)) => "forbid {channel} at {spot.cell()} radius 1\n")
    + pins.map(((spot, channel)) => "pin {channel} at {spot.cell()}\n")
    + holds.map(spot => "hold {spot.cell()} radius 2\n")

  // The busy cells take all that they can, which leaves many others dark.
  var plan = Plan(parse(with_valid_lines(start, lines)))
  air = on_air.map(((spot, channel)) => "{spot.cell()} {channel} {channel + 1}\n").join("")
  plan.keep_all(parse_air(air))
  for spot in busy { patch(edit plan, [spot.cell()]) }
  for cell in plan.scenario.needs.keys() { expect_model_turn(edit plan, cell, may_take_held) }
}

data Neighbor { on_air: [Few; 2], is_held: Bool }

test "a turn agrees with the model, whatever the neighbors had on the air or have gained" (
  neighbors: [Neighbor; 6],
  may_take_held: Bool,
) {
  var text = "channels 4\nreuse 2\ndemand 2 at 0,0 radius 1\n", air = ""
  ring = parse(text).needs.keys().filter(cell => cell != middle)
  for index, neighbor in neighbors {
    if neighbor.is_held { text += "hold {ring[index]}\n" }
    for channel in neighbor.on_air.filter(channel => channel > 0) {
      air += "{ring[index]} {channel}\n"
    }
  }

  var plan = Plan(parse(text))
  plan.keep_all(parse_air(air))
  patch(edit plan, ring)
  expect_model_turn(edit plan, middle, may_take_held)
}
