// A set of cells that can quickly say which of them are close to a given cell.
import ./hex { Cell, steps }

pub type Reach = Int where it >= 1

// The grid is cut into tiles that are `reach` cells on a side. So whatever is closer than that to a
// cell is in its tile or in one of the eight around it.
pub data Tile { column: Int, row: Int }

// The middle tile is first, since it's the likeliest to end a search.
pub const shifts = [(0, 0), (-1, 0), (0, -1), (1, 0), (0, 1), (-1, 1), (1, -1), (-1, -1), (1, 1)]

pub fn tile_of(cell: Cell, reach: Reach) -> Tile {
  Tile { column: cell.q.floor_div(reach), row: cell.r.floor_div(reach) }
}

pub fn Tile.shifted(self, shift: (Int, Int)) -> Tile {
  Tile { column: @column + shift.0, row: @row + shift.1 }
}

proof fn close_numbers_divide_alike(a: Int, b: Int, reach: Reach) {
  require -reach < a - b < reach
  claim -1 <= a.floor_div(reach) - b.floor_div(reach) <= 1
}

proof fn close_cells_are_a_shift_apart(cell: Cell, other: Cell, reach: Reach) {
  claim if steps(cell, other) < reach {
    any shift in shifts { tile_of(cell, reach).shifted(shift) == tile_of(other, reach) }
  }

  if steps(cell, other) < reach {
    close_numbers_divide_alike(cell.q, other.q, reach)

    // The same goes for rows as for columns.
    close_numbers_divide_alike(cell.r, other.r, reach)
  }
}

pub spec fn has_no_repeats(cells: [Cell]) -> Bool { cells.all_distinct(cell => cell) }

pub type Nearby { pub readonly reach: Reach, tiles: Map<Tile, List<Cell>> }
  claim every tile, cells in @tiles {
    every cell in cells { tile_of(cell, @reach) == tile }
  }
  claim every _, cells in @tiles { has_no_repeats(cells) }

pub fn Nearby.has(self, cell: Cell) -> Bool {
  @tiles.get(tile_of(cell, @reach)) is some(cells) and cells.has(cell)
}

pub fn Nearby.new(reach: Reach) -> Nearby {
  claim result.reach == reach
  claim every cell: Cell { not result.has(cell) }

  Nearby { reach, tiles: Map() }
}

pub fn Nearby.of(cells: [Cell], reach: Reach) -> Nearby {
  var nearby = Nearby(reach)
  for cell in Set.of(cells) { nearby.add(cell) }
  nearby
}

pub fn Nearby.add(edit self, cell: Cell) {
  proved require not @has(cell)
  claim every other: Cell { @has(other) == (other == cell or (old self).has(other)) }

  @tiles.get_or_insert(tile_of(cell, @reach), []).push(cell)
}

pub fn Nearby.remove(edit self, cell: Cell) {
  claim every other: Cell { @has(other) == (other != cell and (old self).has(other)) }

  edit cells = @tiles.get(tile_of(cell, @reach)) else return
  cells.retain(other => other != cell)
}

pub fn Nearby.cells(self) -> List<Cell> {
  claim every cell: Cell { result.has(cell) == @has(cell) }
  claim has_no_repeats(result)

  var all = List<Cell>()
  for _, cells in @tiles {
    invariant every cell: Cell {
      all.has(cell) == (@has(cell) and not _rest.has(tile_of(cell, @reach)))
    }

    all.extend(cells)
  }

  all
}

// Returns the cells of the set that are fewer than `reach` steps from this one.
pub fn Nearby.close_to(self, cell: Cell) -> List<Cell> {
  claim every other: Cell {
    result.has(other) == (@has(other) and steps(cell, other) < @reach)
  }

  claim has_no_repeats(result)

  home = tile_of(cell, @reach)
  var found = List<Cell>()
  for done, shift in shifts {
    invariant has_no_repeats(found)
    invariant every other in found {
      any earlier in shifts[..done] { home.shifted(earlier) == tile_of(other, @reach) }
    }

    invariant every other in found { @has(other) and steps(cell, other) < @reach }
    invariant every other: Cell {
      if @has(other) and steps(cell, other) < @reach {
        found.has(other)
          or any later in shifts[done..] { home.shifted(later) == tile_of(other, @reach) }
      }
    } by {
      close_cells_are_a_shift_apart(cell, other, @reach)
    }

    cells = @tiles.get(home.shifted(shift)) else continue
    found.append(cells.filter(other => steps(cell, other) < @reach))
  }

  found
}

// Returns the cells of the set that are fewer than `reach` steps from any of these, and some that
// are a little further. Each tile is read once, however many of them are near it.
pub fn Nearby.around(self, centers: [Cell]) -> List<Cell> {
  var seen = Set<Tile>(), found = List<Cell>()
  for center in centers {
    for shift in shifts {
      tile = tile_of(center, @reach).shifted(shift)
      if seen.add(tile) and @tiles.get(tile) is some(cells) { found.extend(cells) }
    }
  }

  found
}

// Says whether any cell of the set is fewer than `reach` steps from this one. Planning asks
// this far more often than anything else, so it stops early and builds no list.
pub fn Nearby.has_close(self, cell: Cell) -> Bool {
  claim result == any other: Cell { @has(other) and steps(cell, other) < @reach }

  home = tile_of(cell, @reach)
  for done, shift in shifts {
    invariant every other: Cell {
      if @has(other) and steps(cell, other) < @reach {
        any later in shifts[done..] { home.shifted(later) == tile_of(other, @reach) }
      }
    } by {
      close_cells_are_a_shift_apart(cell, other, @reach)
    }

    cells = @tiles.get(home.shifted(shift)) else continue
    if cells.any(other => steps(cell, other) < @reach) { return true }
  }

  false
}
