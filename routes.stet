// Finds the best way to split a block of each size, for a request that needs a given size.

import ./ladder { Ladder, Rung }

internal type Side = left | right

// One split on a route: its position in the ladder's ways, and the piece that the route goes on
// with.
internal data Step { way: Size, kept: Side }

// A route makes `splits` splits, and ends with a block of the rung `end`. After its first step, it
// follows the route of the piece that it kept.
internal data Route { end: Rung, splits: Size, first: Step? }

// Returns a route from each rung. It ends at the lowest rung that it can without going below
// `need`, by the fewest splits. Of equal routes, it's the one that leaves the largest piece free,
// and then the first that the ladder lists.
internal fn best_routes(ladder: Ladder, need: Rung) -> List<Route> {
  var routes =
    List.filled_by(ladder.sizes.size, rung => Route { end: rung, splits: 0, first: none })

  // The ways are sorted, so a piece's route is final before any larger rung builds on it.
  for at, way in ladder.ways {
    for kept in [Side.left, :right] {
      piece = if kept is :left { way.left } else { way.right }
      if piece < need { continue }

      rest = routes[piece]
      route = Route { end: rest.end, splits: rest.splits + 1, first: Step { way: at, kept } }
      if cost(ladder, route) < cost(ladder, routes[way.whole]) { routes[way.whole] = route }
    }
  }

  routes
}

fn cost(ladder: Ladder, route: Route) -> (Int, Int, Int) {
  step = route.first else return (route.end, route.splits, 0)
  way = ladder.ways[step.way]
  spare = if step.kept is :left { way.right } else { way.left }
  (route.end, route.splits, -spare)
}
