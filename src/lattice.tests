import ./hex { Area, Coordinate, steps }

type Small = Int where -5 <= it <= 5

const origin = Cell { q: 0, r: 0 }

test "groups and spacing agree with adding up the vectors" (
  a: Small,
  b: Small,
  c: Small,
  d: Small,
) {
  lattice = of_vectors(Cell { q: a, r: b }, Cell { q: c, r: d }) else {
    expect a * d == b * c
    return
  }

  // This reaches every repeat within 10 steps, and the vectors themselves are no longer than that.
  var repeats = Set<Cell>()
  for i in -100..=100 {
    for j in -100..=100 {
      cell = Cell { q: i * a + j * c, r: i * b + j * d }
      if steps(origin, cell) <= 10 { repeats.add(cell) }
    }
  }

  start = Cell { q: -17, r: 4 }
  for offset in Area.around(origin, 10).cells() {
    other = Cell { q: start.q + offset.q, r: start.r + offset.r }
    expect (lattice.group_of(other) == lattice.group_of(start)) == repeats.has(offset)
  }

  expect repeats.map(cell => steps(origin, cell)).sorted()[1] == lattice.spacing()
}

type Times = Int where -10_000 <= it <= 10_000

// The test above only reaches short vectors, but a scenario may give long ones for the same
// lattice.
test "adding one vector to the other changes neither the groups nor the spacing" (
  short: (Small, Small, Small, Small),
  i: Times,
  j: Times,
) {
  (a, b, c, d) = short
  lattice = of_vectors(Cell { q: a, r: b }, Cell { q: c, r: d }) else return
  u = Cell { q: a + i * c, r: b + i * d }
  skewed = Lattice { u, v: Cell { q: c + j * u.q, r: d + j * u.r } }
  expect skewed.spacing() == lattice.spacing() and skewed.group_count() == lattice.group_count()
  for cell in Area.around(origin, 10).cells() {
    repeats = lattice.group_of(cell) == lattice.group_of(origin)
    expect (skewed.group_of(cell) == skewed.group_of(origin)) == repeats
  }
}

test "every candidate keeps the reuse distance exactly" (reuse: Positive) {
  expect candidates(reuse).all(lattice => lattice.spacing() == reuse)
}

test "no lattice has fewer groups than the first candidate" {
  reuse = each(1..=12)
  fewest = candidates(reuse)[0].group_count()
  expect fewest == [1, 3, 7, 12, 19, 27, 37, 48, 61, 75, 91, 108][reuse - 1]

  // Every lattice can be written with the vectors width,0 and shift,height.
  for width in 1..fewest {
    for height in 1..=(fewest - 1) / width {
      for shift in 0..width {
        lattice = Lattice { u: Cell { q: width, r: 0 }, v: Cell { q: shift, r: height } }
        expect lattice.spacing() < reuse
      }
    }
  }
}

test "the longest vectors don't overflow" {
  ends: [Coordinate; 5] = [-1_000_000_000, -999_999_999, 1, 999_999_999, 1_000_000_000]
  u = Cell { q: each(ends), r: each(ends) }
  lattice = of_vectors(u, Cell { q: each(ends), r: each(ends) }) else return
  expect 1 <= lattice.spacing() <= steps(origin, u)
  expect lattice.group_of(u) == lattice.group_of(origin)
}
