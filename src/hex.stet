// The hexagonal grid, in axial coordinates.

// The largest number in a scenario. With it, a sum of products of two numbers still fits in an Int.
pub const max_number = 1_000_000_000

pub type Coordinate = Int where -max_number <= it <= max_number
pub type Count = Int where 0 <= it <= max_number
pub type Positive = Int where 1 <= it <= max_number

// A hexagon with a flat top. Adding 1 to q leads to its lower right, and adding 1 to r leads down.
pub data Cell { q: Coordinate, r: Coordinate }

pub Cell is Ordered

pub Cell is Shown {
  fn text(self) -> Text { "{@q},{@r}" }
}

// Returns the fewest steps that cover an offset.
pub fn length(q: Int, r: Int) -> Int { max(max(q.abs(), r.abs()), (q + r).abs()) }

// Returns the fewest steps from one cell to another, whether or not the cells between are served.
pub fn steps(from: Cell, to: Cell) -> Int { length(to.q - from.q, to.r - from.r) }

spec fn touches(a: Cell, b: Cell) -> Bool {
  (b.q - a.q, b.r - a.r) is (1, 0) | (0, 1) | (-1, 1) | (-1, 0) | (0, -1) | (1, -1)
}

// Every rule about distance relies on `steps`. These two lemmas show that it's the length of the
// shortest walk between touching cells.
pub proof fn no_walk_is_shorter(from: Cell, next: Cell, to: Cell) {
  claim steps(from, to) >= 0 and (steps(from, to) == 0) == (from == to)
  claim if touches(from, next) { steps(from, to) <= 1 + steps(next, to) }
}

pub proof fn some_walk_is_as_short(from: Cell, to: Cell) {
  require from != to
  claim touches(from, step_toward(from, to))
  claim steps(step_toward(from, to), to) == steps(from, to) - 1
}

spec fn step_toward(from: Cell, to: Cell) -> Cell {
  q = (to.q - from.q).sign()
  r = (to.r - from.r).sign()
  Cell { q: from.q + q, r: if q == r { from.r } else { from.r + r } }
}

// Some cells that a line of a scenario names together.
pub type Area = around(center: Cell, radius: Count) | between(low: Cell, high: Cell)

pub fn Area.has(self, cell: Cell) -> Bool {
  match self {
    :around(center, radius) => steps(center, cell) <= radius
    :between(low, high) => low.q <= cell.q <= high.q and low.r <= cell.r <= high.r
  }
}

pub spec fn Area.has_corners_in_order(self) -> Bool {
  if self is :between(low, high) { low.q <= high.q and low.r <= high.r }
}

pub fn Area.cell_count(self) -> Int {
  match self {
    :around(_, radius) => 3 * radius * (radius + 1) + 1
    :between(low, high) => (high.q - low.q + 1) * (high.r - low.r + 1)
  }
}

// Returns twice the number of cells in a hexagon's outermost columns on one side.
spec fn twice_in_edge(radius: Int, columns: Int) -> Int { columns * (2 * radius + 1 + columns) }

// Returns twice the number of an area's cells that are left of a column.
spec fn Area.twice_left_of(self, q: Int) -> Int {
  match self {
    :around(center, radius) => if q <= center.q {
      twice_in_edge(radius, q - (center.q - radius))
    } else {
      twice_in_edge(radius, radius)
        + twice_in_edge(radius, radius + 1)
        - twice_in_edge(radius, center.q + radius + 1 - q)
    }
    :between(low, high) => 2 * (q - low.q) * (high.r - low.r + 1)
  }
}

// Returns the number of an area's cells that are in a column, and above a row.
spec fn Area.count_above(self, q: Int, r: Int) -> Int {
  match self {
    :around(center, radius) => {
      first = center.r - radius + max(center.q - q, 0)
      end = center.r + radius + 1 - max(q - center.q, 0)
      max(min(r, end) - first, 0)
    }
    :between(low, _) => r - low.r
  }
}

pub fn Area.cells(self) -> List<Cell> {
  claim every cell: Cell { result.has(cell) == @has(cell) }
  claim result.all_distinct(cell => cell)
  claim if @has_corners_in_order() { result.size == @cell_count() }

  (low, high) = match self {
    :around(center, radius) => (
      Cell { q: center.q - radius, r: center.r - radius },
      Cell { q: center.q + radius, r: center.r + radius },
    )
    :between(low, high) => (low, high)
  }

  var cells = List<Cell>()
  cells.reserve(@cell_count())

  for q in low.q..high.q + 1 {
    invariant cells.all_distinct(cell => cell)
    invariant if @has_corners_in_order() { 2 * cells.size == @twice_left_of(q) }

    for r in low.r..high.r + 1 {
      invariant if @has_corners_in_order() {
        2 * cells.size == @twice_left_of(q) + 2 * @count_above(q, r)
      }

      invariant every cell: Cell {
        cells.has(cell) == (@has(cell) and (cell.q < q or (cell.q == q and cell.r < r)))
      }

      if @has(Cell { q, r }) { cells.push(Cell { q, r }) }
    }
  }

  cells
}
