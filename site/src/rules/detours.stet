// Sends through traffic round the barricades.
import ./access { Access }
import ./geography { Street, Town }
import ./grid { Point, Step }
import ./routes { Route }

// The route leaves the street before the barricades, and rejoins it after them.
pub data Detour { street: Text, route: Route }

pub fn find(town: Town, barricades: [Step], found: Access) -> List<Detour> {
  // No detour crosses a barricade, or goes the wrong way down a one-way street.
  claim every detour in result { access.is_legal(town, barricades, detour.route) }

  var detours = List<Detour>()
  for street in town.streets {
    for (from, to) in broken_trips(town, street, barricades, found) {
      whole = shortest_route(town, barricades, from, to) else continue
      (leaves, rejoins) = turning_points(street, whole) else continue
      route = shortest_route(town, barricades, leaves, rejoins) else continue
      detour = Detour { street: street.name, route }
      if not detours.has(detour) { detours.push(detour) }
    }
  }

  detours
}

fn shortest_route(town: Town, barricades: [Step], from: Point, to: Point) -> Route? {
  claim if result is some(route) { connects(town, barricades, route, from, to) }
  claim every other: [Point] {
    if connects(town, barricades, other, from, to) {
      result is some(route) and route.size <= other.size
    }
  }

  routes.shortest_from([from], access.open_lanes(town, barricades)).get(to)
}

spec fn connects(town: Town, barricades: [Step], route: [Point], from: Point, to: Point) -> Bool {
  access.is_legal(town, barricades, route) and route[0] == from and route[route.size - 1] == to
}

// The trips along a street, from one open junction to the next, that a barricade interrupts.
fn broken_trips(
  town: Town,
  street: Street,
  barricades: [Step],
  found: Access,
) -> List<(Point, Point)> {
  var trips = List<(Point, Point)>(), last_junction: Point? = none, is_broken = false
  for i, point in street.points {
    if i > 0 and barricades.has(Step { from: street.points[i - 1], to: point }) { is_broken = true }
    if not (town.is_junction(point) and found.is_open(point)) { continue }

    if is_broken and last_junction is some(start) {
      trips.push((start, point))
      if street.traffic != :one_way { trips.push((point, start)) }
    }

    (last_junction, is_broken) = (point, false)
  }

  trips
}

// Where a route first leaves the street and last rejoins it. A detour is signed from there, so
// that nobody is led up to a barricade only to turn back.
fn turning_points(street: Street, route: [Point]) -> (Point, Point)? {
  away = grid.steps_along(route).filter(step => not street.has(step))
  ((try away.first()).from, (try away.last()).to)
}

// The turnings that would take a driver from an open road to somewhere with no way out.
pub fn trap_entrances(town: Town, barricades: [Step], found: Access) -> List<Step> {
  access.open_lanes(town, barricades)
    .filter(lane => found.is_open(lane.from) and not found.ways_out.has(lane.to))
}
