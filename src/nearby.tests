type Small = Int where -9 <= it <= 9
type SmallReach = Int where 1 <= it <= 7

test "agrees with looking at every cell" (
  places: List<(Small, Small)>,
  removed: List<(Small, Small)>,
  from: (Small, Small),
  reach: SmallReach,
) {
  var cells = places.map(((q, r)) => Cell { q, r })
  var nearby = Nearby(reach)
  for cell in cells { nearby.add(cell) }
  for (q, r) in removed + places.first_items(1) {
    nearby.remove(Cell { q, r })
    cells.retain(cell => cell != Cell { q, r })
  }

  center = Cell { q: from.0, r: from.1 }
  close = cells.filter(cell => steps(center, cell) < reach)
  expect nearby.has_close(center) == (close.size > 0)
  expect nearby.close_to(center).sorted() == close.sorted()
}

test "the cells around several include each that's close to one, once" (
  places: List<(Small, Small)>,
  from: List<(Small, Small)>,
  reach: SmallReach,
) {
  cells = places.map(((q, r)) => Cell { q, r })
  centers = from.map(((q, r)) => Cell { q, r })
  found = Nearby.of(cells, reach).around(centers)
  expect Set.of(found).size == found.size and Set.of(cells).has_all(Set.of(found))
  expect cells.all(cell => found.has(cell) or centers.all(center => steps(center, cell) >= reach))
}
