const origin = Cell { q: 0, r: 0 }

test "steps agrees with a walk outward from a cell" {
  start = Cell { q: 3, r: -7 }
  var seen = Set.of([start]), ring: List<Cell> = [start]
  for distance in 1..=6 {
    var next_ring = List<Cell>()
    for cell in ring {
      for (q, r) in [(1, 0), (0, 1), (-1, 1), (-1, 0), (0, -1), (1, -1)] {
        next = Cell { q: cell.q + q, r: cell.r + r }
        if seen.add(next) { next_ring.push(next) }
      }
    }

    ring = next_ring
    expect ring.all(cell => steps(start, cell) == distance and steps(cell, start) == distance)
    area = Area.around(start, distance)
    expect Set.of(area.cells()) == seen and area.cell_count() == seen.size
  }
}

expect steps(Cell { q: -max_number, r: -max_number }, Cell { q: max_number, r: max_number })
  == 4 * max_number

test "an area between two corners includes both" {
  area = Area.between(origin, Cell { q: 1, r: 2 })
  expect area.cells().map(cell => "{cell}").join(" ") == "0,0 0,1 0,2 1,0 1,1 1,2"
  expect area.cell_count() == 6
}
