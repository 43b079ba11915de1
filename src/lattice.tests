import ./hex { Area, Coordinate, steps }

type Small = Int where -5 <= it <= 5

const origin = Cell { q: 0, r: 0 }

test "groups and spacing agree with adding up the vectors" (
  a: Small,
  b: Small,
  c: Small,
  d: Small,
) {
  lattice = of_vectors(Cell { q: a, r: b }, Cell { q: c, r: d }) else {
    expect a * d == b * c
    return
  }

  // This reaches every repeat within 10 steps, and the vectors themselves are no longer than that.
  var repeats = Set<Cell>()
  for i in -100..=100 {
    for j in -100..=100 {
      cell = Cell { q: i * a + j * c, r: i * b + j * d }
      if steps(origin, cell) <= 10 { repeats.add(cell) }
    }
  }

  start = Cell { q: -17, r: 4 }
  for offset in Area.around(origin, 10).cells() {
    other = Cell { q: start.q + offset.q, r: start.r + offset.r }
    expect (lattice.group_of(other) == lattice.group_of(start)) == repeats.has(offset)
  }

  expect repeats.map(cell => steps(origin, cell)).sorted()[1] == lattice.spacing()
}

test "every candidate keeps the reuse distance exactly" (reuse: Positive) {
  expect candidates(reuse).all(lattice => lattice.spacing() == reuse)
}

test "no lattice has fewer groups than the first candidate" {
  reuse = each(1..=12)
  fewest = candidates(reuse)[0].group_count()
  expect fewest == [1, 3, 7, 12, 19, 27, 37, 48, 61, 75, 91, 108][reuse - 1]

  // Every lattice can be written with the vectors width,0 and shift,height.
  for width in 1..fewest {
    for height in 1..=(fewest - 1) / width {
      for shift in 0..width {
        lattice = Lattice { u: Cell { q: width, r: 0 }, v: Cell { q: shift, r: height } }
        expect lattice.spacing() < reuse
      }
    }
  }
}

test "the longest vectors don't overflow" {
  ends: [Coordinate; 5] = [-1_000_000_000, -999_999_999, 1, 999_999_999, 1_000_000_000]
  u = Cell { q: each(ends), r: each(ends) }
  lattice = of_vectors(u, Cell { q: each(ends), r: each(ends) }) else return
  expect 1 <= lattice.spacing() <= steps(origin, u)
  expect lattice.group_of(u) == lattice.group_of(origin)
}
