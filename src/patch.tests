import ./parse { parse }

const left = Cell { q: -1, r: 0 }
const middle = Cell { q: 0, r: 0 }
const right = Cell { q: 1, r: 0 }

// The middle cell can only use channel 1, and both of its neighbors have it.
fn patched(more_lines: Str) -> List<List<Channel>> {
  text = "channels 2\nreuse 2\ndemand 1 at -1,0 to 1,0\nforbid 2 at 0,0\n{more_lines}"
  var plan = Plan(parse(text))
  plan.assign(left, 1)
  plan.assign(right, 1)
  patch(edit plan, [left, middle, right])
  [left, middle, right].map(cell => copy plan.channels(cell))
}

test "neighbors move aside to make room" { expect patched("") == [[2], [1], [2]] }

test "one move can serve two cells" {
  // Only channel 1 suits the outer cells. The left one is served by moving the middle one.
  text = "channels 2\nreuse 2\ndemand 1 at -1,0 to 1,0\nforbid 2 at -1,0\nforbid 2 at 1,0"
  var plan = Plan(parse(text))
  plan.assign(middle, 1)
  patch(edit plan, [left, middle, right])
  expect [left, middle, right].map(cell => copy plan.channels(cell)) == [[1], [2], [1]]
}

test "nobody moves if one of them can't" {
  expect patched(each("pin 1 at 1,0", "forbid 2 at 1,0", "pin 1 at -1,0")) == [[1], [], [1]]
}
