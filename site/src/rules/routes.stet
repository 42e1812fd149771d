// Finds the shortest routes through a set of lanes, each of which is driven in one direction.
import ./grid { Point, Step }

// The points that a car passes, in order, including both ends.
pub type Route = List<Point>

pub spec fn follows(lanes: [Step], route: [Point]) -> Bool {
  route.size > 0
    and every i in 1..route.size { lanes.has(Step { from: route[i - 1], to: route[i] }) }
}

pub fn reached_from(starts: [Point], lanes: [Step]) -> Set<Point> {
  claim every point: Point {
    result.has(point) == any route: [Point] {
      follows(lanes, route) and starts.has(route[0]) and route[route.size - 1] == point
    }
  }

  Set.of(shortest_from(starts, lanes).keys())
}

// Searches backward from the ends, against the direction of every lane.
pub fn leading_to(ends: [Point], lanes: [Step]) -> Set<Point> {
  claim every point: Point {
    result.has(point) == any route: [Point] {
      follows(lanes, route) and route[0] == point and ends.has(route[route.size - 1])
    }
  }

  backward = lanes.map(lane => lane.reversed())
  prove every route: [Point] {
    if follows(lanes, route) { follows(backward, route.reversed()) }
  }

  prove every route: [Point] {
    if follows(backward, route) { follows(lanes, route.reversed()) }
  }

  reached_from(ends, backward)
}

// Returns a route to each point that can be reached from any of the starts.
pub fn shortest_from(starts: [Point], lanes: [Step]) -> Map<Point, Route> {
  claim are_drivable(result, starts, lanes)

  // No route goes anywhere else, or gets there sooner.
  claim every route: [Point] {
    if follows(lanes, route) and starts.has(route[0]) { is_matched(route, result) }
  }

  var best = Map<Point, Route>()
  for at, start in starts {
    invariant are_drivable(best, starts, lanes) and are_seeded(best, starts[..at])

    best[start] = [start]
  }

  loop {
    invariant are_drivable(best, starts, lanes) and are_seeded(best, starts)

    if not lanes.any(lane => is_shortcut(lane, best)) { break }
    for lane in lanes {
      invariant are_drivable(best, starts, lanes) and are_seeded(best, starts)

      if is_shortcut(lane, best) { best[lane.to] = best[lane.from] + [lane.to] }
    }
  }

  prove every route: [Point] {
    if follows(lanes, route) and starts.has(route[0]) { is_matched(route, best) }
  } by {
    no_route_is_missed(route, best, lanes)
  }

  best
}

fn is_shortcut(lane: Step, best: Map<Point, Route>) -> Bool {
  approach = best.get(lane.from) else return false
  known = best.get(lane.to) else return true
  approach.size + 1 < known.size
}

// Each route begins at a start, keeps to the lanes, and ends at the point that it's filed under.
pub spec fn are_drivable(best: Map<Point, Route>, starts: [Point], lanes: [Step]) -> Bool {
  every end, route in best {
    follows(lanes, route) and starts.has(route[0]) and route[route.size - 1] == end
  }
}

// One of the best routes ends where this one does, and is no longer.
pub spec fn is_matched(route: [Point], best: Map<Point, Route>) -> Bool {
  route.size > 0 and best.get(route[route.size - 1]) is some(found) and found.size <= route.size
}

spec fn are_seeded(best: Map<Point, Route>, starts: [Point]) -> Bool {
  every start in starts { best.get(start) is some(route) and route.size == 1 }
}

proof fn no_route_is_missed(route: [Point], best: Map<Point, Route>, lanes: [Step]) {
  require every lane in lanes { not is_shortcut(lane, best) }
  require follows(lanes, route) and best.get(route[0]) is some(seed) and seed.size == 1
  claim is_matched(route, best)

  prove every i in 0..route.size { best.get(route[i]) is some(found) and found.size <= i + 1 }
}
