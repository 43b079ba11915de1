type Small = Int where 1 <= it <= 30
type Few = Int where 0 <= it <= 4

test "a set has just the channels that were added, in as few spans as can be" (
  runs: List<(Small, Few)>,
) {
  var set = ChannelSet(), added = Set<Int>()
  set.add_all(runs.map(((first, more)) => Span { first, last: first + more }))
  for (first, more) in runs {
    added.extend(List.filled_by(more + 1, index => first + index))
  }

  expect set.spans.size == added.count(channel => not added.has(channel + 1))

  var outside = 35
  for channel in reverse 1..=35 {
    if not added.has(channel) { outside = channel }
    expect set.has(channel) == added.has(channel) and set.first_outside(channel) == outside
  }
}
