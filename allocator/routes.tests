import ../ladder { Split }

// Lists the sizes that a route passes through.
fn path(ladder: Ladder, from: Size, need: Size) -> List<Size> {
  routes = best_routes(ladder, ladder.sizes.find(need) else panic("not on the ladder"))
  start = ladder.sizes.find(from) else panic("not on the ladder")
  var rung = start, sizes: List<Size> = [from]
  while routes[rung].first is some(step) {
    way = ladder.ways[step.way]
    expect way.whole == rung
    rung = if step.kept is :left { way.left } else { way.right }
    sizes.push(ladder.sizes[rung])
  }

  expect routes[start].end == rung and routes[start].splits == sizes.size - 1
  sizes
}

test "a route takes the fewest splits" {
  expect path(Ladder.binary(1, 8), from: 8, need: 1) == [8, 4, 2, 1]
  expect path(Ladder.fibonacci(1, 2, 55), from: 55, need: 8) == [55, 21, 8]
  expect path(Ladder.weighted(1, 64), from: 64, need: 1) == [64, 16, 4, 1]
  expect path(Ladder.weighted(1, 64), from: 64, need: 32) == [64, 32]
  expect path(Ladder.weighted(1, 64), from: 64, need: 64) == [64]
}

test "the piece that's nearest in size isn't always the shortest way" {
  splits = [Split(11, 4, 7), Split(4, 2, 2), Split(2, 1, 1), Split(7, 6, 1)]
  expect path(Ladder([1, 2, 4, 6, 7, 11], splits), from: 11, need: 1) == [11, 7, 1]
}

test "a route that can't reach the needed size ends as near above it as it can" {
  expect path(Ladder.fibonacci(8, 13, 21), from: 13, need: 8) == [13]
  expect path(Ladder([2, 3, 5, 7], [Split(7, 2, 5)]), from: 7, need: 3) == [7, 5]
}

test "of equal routes, the one that leaves the largest piece free is taken" {
  // The other route is 55, 34, 13, and leaves two blocks of 21 where this leaves 34 and 8.
  expect path(Ladder.fibonacci(1, 2, 55), from: 55, need: 13) == [55, 21, 13]
}

test "of two equal halves, the left one is kept" {
  expect best_routes(Ladder.binary(1, 2), 0)[1].first == Step { way: 0, kept: :left }
}
