type Small = Int where -9 <= it <= 9
type SmallReach = Int where 1 <= it <= 7

test "agrees with looking at every cell" (
  places: List<(Small, Small)>,
  from: (Small, Small),
  reach: SmallReach,
) {
  cells = places.map(((q, r)) => Cell { q, r })
  var nearby = Nearby(reach)
  for cell in cells { nearby.add(cell) }

  center = Cell { q: from.0, r: from.1 }
  close = cells.filter(cell => steps(center, cell) < reach)
  expect nearby.has_close(center) == (close.size > 0)
}
