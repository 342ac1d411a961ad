// Finds the best way to split a block of each size, for a request that needs a given size. An
// Allocator and a SparseArena both choose by these routes.

import ../ladder { Ladder, Rung, Way }

pub type Side = left | right

// One split on a route: its position in the ladder's ways, and the piece that the route goes on
// with.
pub data Step { way: Size, kept: Side }

// A route makes `splits` splits, and ends with a block of the rung `end`. After its first step, it
// follows the route of the piece that it kept.
pub data Route { end: Rung, splits: Size, first: Step? }

// Returns a route from each rung. It ends at the lowest rung that it can without going below
// `need`, by the fewest splits. Of equal routes, it's the one that leaves the largest piece free,
// and then the first that the ladder lists.
pub fn best_routes(ladder: Ladder, need: Rung) -> List<Route> {
  claim never panics
  claim are_best(ladder, need, result)

  var routes =
    List.filled_by(ladder.sizes.size, rung => Route { end: rung, splits: 0, first: none })

  // The ways are sorted, so a piece's route is final before any larger rung builds on it.
  for at, way in ladder.ways {
    invariant every rung in 0..routes.size { is_real(ladder.ways, need, routes, rung) }
    invariant every route in routes {
      if route.first is some(step) { step.way < at }
    }

    invariant every rung, route in routes { is_as_good(route, rung, 0) and route.splits <= rung }
    invariant every done in 0..at { offers_no_shortcut(ladder.ways[done], need, routes) }

    for kept in [Side.left, :right] {
      piece = if kept is :left { way.left } else { way.right }
      if piece < need { continue }

      rest = routes[piece]
      route = Route { end: rest.end, splits: rest.splits + 1, first: Step { way: at, kept } }
      if cost(ladder, route) < cost(ladder, routes[way.whole]) { routes[way.whole] = route }
    }
  }

  routes
}

fn cost(ladder: Ladder, route: Route) -> (Int, Int, Int) {
  step = route.first else return (route.end, route.splits, 0)
  way = ladder.ways[step.way]
  spare = if step.kept is :left { way.right } else { way.left }
  (route.end, route.splits, -spare)
}

// Returns the rungs that are large enough, in the order in which an arena looks to them for a free
// block. The sort is stable, so the smallest block comes first of those with equal routes.
pub fn rank_starts(routes: [Route], need: Rung) -> List<Int> {
  proved require need < routes.size
  claim never panics
  claim every rung in result { need <= rung < routes.size }
  claim every rung in need..routes.size { result.has(rung) }
  claim every j in 0..result.size {
    every i in 0..j {
      is_as_good(routes[result[i]], routes[result[j]].end, routes[result[j]].splits)
    }
  }

  var starts = List.filled_by(routes.size - need, above => need + above)
  prove every rung in need..routes.size { starts[rung - need] == rung }
  starts.sort_by(rung => (routes[rung].end, routes[rung].splits))
  starts
}

// No list of steps ends nearer to the needed rung than the best route does, or as near in fewer
// splits.
pub proof fn no_route_is_better(
  ladder: Ladder,
  need: Rung,
  routes: [Route],
  from: Rung,
  steps: [Step],
) {
  require are_best(ladder, need, routes), from < ladder.sizes.size
  claim if follow(ladder.ways, from, steps) is some(end) and end >= need {
    end <= from and is_as_good(routes[from], end, steps.size)
  }

  if steps.first() is some(step) and ladder.ways.get(step.way) is some(way) {
    no_route_is_better(ladder, need, routes, piece_of(way, step.kept), steps[1..])
  }
}

// A route's first step leads to a smaller piece, whose own route is the rest.
pub proof fn route_goes_on(ladder: Ladder, need: Rung, routes: [Route], rung: Rung) {
  require are_best(ladder, need, routes), need <= rung < ladder.sizes.size
  decreases rung

  spec route = routes[rung]
  claim is_real(ladder.ways, need, routes, rung)
  claim need <= route.end <= rung and route.splits <= min(ladder.depth_of(rung), rung)

  if route.first is some(step) {
    ladder.pieces_are_shallower(step.way)
    route_goes_on(ladder, need, routes, piece_of(ladder.ways[step.way], step.kept))
  }
}

// Each rung's route can be followed, and neither stopping nor any one split would improve it.
pub spec fn are_best(ladder: Ladder, need: Int, routes: [Route]) -> Bool {
  routes.size == ladder.sizes.size
    and (every rung in 0..routes.size { is_real(ladder.ways, need, routes, rung) })
    and (every rung, route in routes { is_as_good(route, rung, 0) })
    and every way in ladder.ways { offers_no_shortcut(way, need, routes) }
}

// Returns the rung where the steps end, or none if one of them isn't a way to split the block in
// hand.
pub spec fn follow(ways: [Way], from: Int, steps: [Step]) -> Int? {
  step = steps.first() else return from
  way = try ways.get(step.way)
  if way.whole == from { follow(ways, piece_of(way, step.kept), steps[1..]) } else { none }
}

pub spec fn piece_of(way: Way, side: Side) -> Rung {
  match side {
    :left => way.left
    :right => way.right
  }
}

pub spec fn is_as_good(route: Route, end: Int, splits: Int) -> Bool {
  route.end < end or (route.end == end and route.splits <= splits)
}

// A rung's route can be followed, stays large enough, and has the end and the length that it says.
pub spec fn is_real(ways: [Way], need: Int, routes: [Route], rung: Int) -> Bool {
  route = routes.get(rung) else return false
  step = route.first else return route.end == rung and route.splits == 0
  way = ways.get(step.way) else return false
  piece = piece_of(way, step.kept)
  rest = routes.get(piece) else return false
  way.whole == rung and piece >= need and route.end == rest.end and route.splits == rest.splits + 1
}

spec fn offers_no_shortcut(way: Way, need: Int, routes: [Route]) -> Bool {
  route = routes.get(way.whole) else return false
  left = routes.get(way.left) else return false
  right = routes.get(way.right) else return false
  (way.left < need or is_as_good(route, left.end, left.splits + 1))
    and (way.right < need or is_as_good(route, right.end, right.splits + 1))
}
