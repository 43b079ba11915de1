// A lattice sorts the grid into groups of cells that repeat, and so may share channels.
import ./hex { Cell, Positive, length }

// A cell repeats at every whole-number combination of the vectors u and v. Each vector is written
// as the cell where it makes 0,0 repeat.
pub data Lattice { u: Cell, v: Cell } where u.q * v.r != u.r * v.q

fn cross(a: Cell, b: Cell) -> Int { a.q * b.r - a.r * b.q }

// Returns none if the vectors lie on one line.
pub fn of_vectors(u: Cell, v: Cell) -> Lattice? {
  if cross(u, v) == 0 { none } else { Lattice { u, v } }
}

pub fn Lattice.group_count(self) -> Int { cross(@u, @v).abs() }

pub type GroupId = (Int, Int)

// By Cramer's rule, a cell is (cross(cell, v) u + cross(u, cell) v) / cross(u, v). So two cells are
// whole vectors apart just when those two numerators leave the same remainders.
pub fn Lattice.group_of(self, cell: Cell) -> GroupId {
  (cross(cell, @v).floor_mod(@group_count()), cross(@u, cell).floor_mod(@group_count()))
}

data Offset { q: Int, r: Int }

// Returns twice the dot product of two offsets, as they lie on the ground.
fn dot(a: Offset, b: Offset) -> i128 { i128(a.q) * (2 * b.q + b.r) + i128(a.r) * (2 * b.r + b.q) }

fn Offset.minus(self, times: Int, other: Offset) -> Offset {
  Offset { q: @q - times * other.q, r: @r - times * other.r }
}

// Returns the fewest steps between two cells of one group.
pub fn Lattice.spacing(self) -> Int {
  // Gauss's reduction finds the two vectors that are shortest on the ground.
  var short = Offset { q: @u.q, r: @u.r }, long = Offset { q: @v.q, r: @v.r }
  loop {
    square = dot(short, short)
    nearest = (2 * dot(short, long) + square).floor_div(2 * square)
    long = long.minus(Int(nearest), short)
    if dot(long, long) >= square { break }
    swap(edit short, edit long)
  }

  // Steps and ground distance differ by under 16%, and any other repeat is at least 73% longer.
  [short, long, long.minus(1, short), long.minus(-1, short)]
      .map(offset => length(offset.q, offset.r))
      .min()
    else panic("there are four offsets")
}

// Returns the lattice whose vectors go `ahead` steps and then `aside` steps after a turn of 60°.
fn turning(ahead: Int, aside: Int) -> Lattice {
  Lattice { u: Cell { q: ahead, r: aside }, v: Cell { q: -aside, r: ahead + aside } }
}

// Returns the lattices worth trying. The first has the fewest groups that any can have, and so does
// its mirror image, which may suit the pins better. The last has more, but on a narrow map fewer of
// them may occur.
pub fn candidates(reuse: Positive) -> List<Lattice> {
  half = reuse / 2
  var lattices: List<Lattice> = [turning(reuse - half, half)]
  if reuse > 1 {
    lattices.push_unique(turning(half, reuse - half))
    lattices.push(turning(reuse, 0))
  }

  lattices
}
