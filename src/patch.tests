import ./drawn { Few }
import ./parse { parse, parse_air }
import ./hex { Count }

const left = Cell { q: -1, r: 0 }
const middle = Cell { q: 0, r: 0 }
const right = Cell { q: 1, r: 0 }

// Returns the channels of a row of three cells once it's patched. The `users` start with channel 1,
// whether or not it's on the air.
fn patched_row(
  lines: Str,
  users: [Cell],
  air: Str = "",
  allowance: Count = 0,
) -> List<List<Channel>> {
  var plan = Plan(parse("channels 2\nreuse 2\ndemand 1 at -1,0 to 1,0\n{lines}"))
  plan.keep_all(parse_air(air), allowance)
  for cell in users { plan.assign(cell, 1) }
  patch(edit plan, [left, middle, right])
  [left, middle, right].map(cell => copy plan.channels(cell))
}

// The middle cell can only use channel 1, and both of its neighbors have it.
fn patched(more_lines: Str, air: Str = "", allowance: Count = 0) -> List<List<Channel>> {
  patched_row("forbid 2 at 0,0\n{more_lines}", [left, right], air, allowance)
}

test "neighbors move aside to make room" { expect patched("") == [[2], [1], [2]] }

test "one move can serve two cells" {
  // Only channel 1 suits the outer cells. The left one is served by moving the middle one.
  expect patched_row("forbid 2 at -1,0\nforbid 2 at 1,0", [middle]) == [[1], [2], [1]]
}

test "nobody moves if one of them can't" {
  expect patched(each("pin 1 at 1,0", "forbid 2 at 1,0", "pin 1 at -1,0")) == [[1], [], [1]]
}

test "neighbors move only if all their on-air channels fit the allowance" {
  (air, cost) = each(("-1,0 1\n1,0 1", 2), ("1,0 1", 1), ("0,0 2\n1,0 3", 0))
  allowance = each(0, 1, 2, 1_000_000_000)
  expect patched("", air, allowance)
    == if allowance >= cost { [[2], [1], [2]] } else { [[1], [], [1]] }
}

test "nobody moves if one of them is held, whatever the allowance" {
  hold = each("hold -1,0", "hold 1,0")
  expect patched(hold, air: "-1,0 1\n1,0 1", allowance: 1_000_000_000) == [[1], [], [1]]
}

test "a held cell moves off a channel that it didn't have on the air" {
  expect patched("hold -1,0 to 1,0", air: "1,0 3") == [[2], [1], [2]]
}

test "neighbors move aside for a held cell" {
  expect patched("hold 0,0", air: "-1,0 1\n1,0 1", allowance: 2) == [[2], [1], [2]]
}

test "in a re-plan, a win makes room for a cell three neighbors away" {
  // The third cell can only move to channel 2 once the second has left it, which it does for the
  // first. The last cell has had its turn by then.
  (start, gap) = (each(0..10), each(1, 2, 3))
  row = [0, 1, 2, 3].map(index => Cell { q: start + index * gap, r: 0 })
  var text = "channels 3\nreuse {gap + 1}\n"
  for index, banned in ["1 3", "1", "3", "2 3"] {
    text += "demand 1 at {row[index]}\nforbid {banned} at {row[index]}\n"
  }

  var plan = Plan(parse(text))
  plan.keep_all(parse_air("{row[1]} 2\n{row[2]} 1"), allowance: 2)
  patch(edit plan, row.reversed())
  expect row.map(cell => copy plan.channels(cell)) == [[2], [3], [2], [1]]
}

// What a neighbor does with a channel that the middle cell could use.
type Use = unused | on_air | pinned

test "a short cell wins the lowest channels whose moves can be made and fit what's left" (
  uses_by_channel: [[Use; 2]; 4],
  demand: Few,
) {
  // Only the neighbors can use channels 5 to 8, so they always have somewhere to move to.
  var text = "channels 8\nreuse 2\ndemand {demand} at {middle}\nforbid 5-8 at {middle}\n", air = ""
  for side, cell in [left, right] {
    text += "demand {uses_by_channel.count(both => both[side] != :unused)} at {cell}\n"
    for index, both in uses_by_channel {
      if both[side] == :on_air { air += "{cell} {index + 1}\n" }
      if both[side] == :pinned { text += "pin {index + 1} at {cell}\n" }
    }
  }

  allowance = each(0..9)
  var plan = Plan(parse(text))
  plan.keep_all(parse_air(air), allowance)
  patch(edit plan, [left, middle, right])

  // Free channels come first, and then those that need moves.
  var won = List<Int>(), spent = 0
  for needs_moves in [false, true] {
    for index, both in uses_by_channel {
      cost = both.count(use => use == :on_air)
      if both.has(:pinned) or needs_moves != (cost > 0) { continue }
      if won.size < demand and spent + cost <= allowance {
        won.push(index + 1)
        spent += cost
      }
    }
  }

  expect plan.channels(middle).sorted() == won.sorted()
  for (cell, channel) in plan.air { expect plan.channels(cell).has(channel) != won.has(channel) }
}

test "a channel that's freed during a pass doesn't come before a lower one that needs a move" {
  // The left cell moves off channel 2 for the outer one, which frees it for the middle one too.
  outer = Cell { q: -2, r: 0 }
  var text = "channels 3\nreuse 2\ndemand 1 at {outer} to {right}\n"
  for (cell, banned) in [(outer, "1 3"), (left, "1"), (middle, "3"), (right, "2")] {
    text += "forbid {banned} at {cell}\n"
  }

  var plan = Plan(parse(text))
  plan.keep_all(parse_air("{left} 2\n{right} 1"), allowance: 2)
  patch(edit plan, [outer, left, middle, right])
  expect [outer, left, middle, right].map(cell => copy plan.channels(cell)) == [[2], [3], [1], [3]]
}

test "a neighbor doesn't go back to a channel that it passed over earlier in the pass" {
  // For the first cell, -1,0 finds nowhere to move to from channel 1. The second cell's win then
  // frees channel 3 for it, but 0,0 still wins channel 2, with the last of the allowance.
  cells = [(-1, -1), (-3, 0), (-2, 0), (-1, 0), (0, 0), (1, 0)].map(((q, r)) => Cell { q, r })
  var text = "channels 3\nreuse 2\n"
  for index, banned in ["2 3", "1 2", "1", "2", "3", "1"] {
    text += "demand 1 at {cells[index]}\nforbid {banned} at {cells[index]}\n"
  }

  var plan = Plan(parse(text))
  plan.keep_all(parse_air("-2,0 3\n-1,0 1\n1,0 2"), allowance: 2)
  patch(edit plan, cells)
  expect cells.map(cell => copy plan.channels(cell)) == [[], [3], [2], [1], [2], [3]]
}
