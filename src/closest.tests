import ./parse { parse }

type Small = Int where -30 <= it <= 30

// Returns a plan in which these cells all have channel 1.
fn sharing(cells: [Cell]) -> Plan {
  lines = cells.map(cell => "demand 1 at {cell}\npin 1 at {cell}\n")
  Plan(parse("channels 2\nreuse 1\ndemand 1 at 0,0\n" + lines.join("")))
}

test "agrees with measuring every pair" (places: List<(Small, Small)>) {
  cells = places.map(((q, r)) => Cell { q, r })
  distances = cells.flat_map(a => cells.filter(b => b != a).map(b => steps(a, b)))
  plan = sharing(cells)
  expect closest_reuse(plan, 1)?.distance() == distances.min()
  expect closest_reuse(plan, 2) is none
}

test "finds a reuse across the whole grid" {
  first = Cell { q: -max_number, r: -max_number }
  second = Cell { q: max_number, r: max_number }
  expect closest_reuse(sharing([second, first]), 1) == Pair { first, second }
}
