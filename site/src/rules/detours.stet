// Sends through traffic round the barricades.
import ./access { Access }
import ./geography { Street, Town }
import ./grid { Point, Step }
import ./routes { Route }
import ./trips { Trip, broken_trips, is_blocked, is_surveyed }

// The route leaves the street before the barricades, and comes back to it after them. It can be
// rejoined there only if the way on is clear.
pub data Detour { street: Text, route: Route, can_rejoin: Bool }

pub fn find(town: Town, barricades: [Step]) -> List<Detour> {
  // No detour crosses a barricade, or goes the wrong way down a one-way street.
  claim every detour in result { access.is_legal(town, barricades, detour.route) }

  // Each detour is for a trip that's blocked, and says truly whether its street can be rejoined.
  claim every detour in result { is_needed(town, barricades, detour) }

  // And each blocked trip has one, unless there's no way round at all.
  claim every street in town.streets { is_provided_for(town, barricades, street, result) }

  found = access.survey(town, barricades)
  var detours = List<Detour>()
  for at, street in town.streets {
    invariant every it in detours {
      access.is_legal(town, barricades, it.route) and is_needed(town, barricades, it)
    }

    invariant every it in town.streets[..at] { is_provided_for(town, barricades, it, detours) }

    detours.append(detours_for(town, barricades, street, found))
  }

  detours
}

spec fn is_needed(town: Town, barricades: [Step], detour: Detour) -> Bool {
  any street in town.streets {
    any trip: Trip {
      is_blocked(town, barricades, street, trip) and serves(town, barricades, street, trip, detour)
    } and detour.can_rejoin == is_clear_onward(town, barricades, street, detour.route)
  }
}

// From the route's end, a car may drive along the street to a junction, with the part that the
// route went round behind it.
spec fn is_clear_onward(town: Town, barricades: [Step], street: Street, route: [Point]) -> Bool {
  opaque
  points = street.points
  route.size > 0
    and points.find(route[0]) is some(left)
    and points.find(route[route.size - 1]) is some(back)
    and any stop in 0..points.size {
      town.is_junction(points[stop])
        and if left < back {
          back < stop and every i in back..stop {
            access.may_drive(town, barricades, Step { from: points[i], to: points[i + 1] })
          }
        } else {
          stop < back and every i in stop..back {
            access.may_drive(town, barricades, Step { from: points[i + 1], to: points[i] })
          }
        }
    }
}

spec fn is_provided_for(town: Town, barricades: [Step], street: Street, detours: [Detour]) -> Bool {
  every trip: Trip {
    if is_blocked(town, barricades, street, trip) and can_be_made(town, barricades, trip) {
      any detour in detours { serves(town, barricades, street, trip, detour) }
    }
  }
}

spec fn can_be_made(town: Town, barricades: [Step], trip: Trip) -> Bool {
  opaque
  any route: [Point] { connects(town, barricades, route, trip) }
}

// A driver who keeps to the street up to the detour, follows it, and then keeps to the street again
// makes the trip legally, and by as short a way as there is.
spec fn serves(town: Town, barricades: [Step], street: Street, trip: Trip, detour: Detour) -> Bool {
  opaque
  detour.street == street.name and any whole: [Point] {
    is_shortest(town, barricades, whole, trip) and is_part_of(whole, street, detour.route)
  }
}

spec fn is_shortest(town: Town, barricades: [Step], route: [Point], trip: Trip) -> Bool {
  connects(town, barricades, route, trip) and every other: [Point] {
    if connects(town, barricades, other, trip) { route.size <= other.size }
  }
}

spec fn is_part_of(whole: [Point], street: Street, part: [Point]) -> Bool {
  any start in 0..whole.size { is_part_at(whole, street, part, start) }
}

// The part runs from where the whole first turns off the street to where it last comes back.
spec fn is_part_at(whole: [Point], street: Street, part: [Point], start: Int) -> Bool {
  end = start + part.size
  0 <= start < end <= whole.size
    and part == whole[start..end]
    and every i, point in whole { start < i < end - 1 or street.points.has(point) }
    and if every point in whole { street.points.has(point) } {
      part == whole
    } else {
      part.size > 2
        and not street.points.has(part[1])
        and not street.points.has(part[part.size - 2])
    }
}

spec fn connects(town: Town, barricades: [Step], route: [Point], trip: Trip) -> Bool {
  access.is_legal(town, barricades, route)
    and route[0] == trip.from
    and route[route.size - 1] == trip.to
}

fn detours_for(town: Town, barricades: [Step], street: Street, found: Access) -> List<Detour> {
  proved require town.streets.has(street) and is_surveyed(town, barricades, found)
  claim every it in result {
    access.is_legal(town, barricades, it.route) and is_needed(town, barricades, it)
  }

  claim is_provided_for(town, barricades, street, result)

  var detours = List<Detour>()
  for trip in broken_trips(town, street, barricades, found) {
    if way_round(town, barricades, street, trip) is some(detour) and not detours.has(detour) {
      detours.push(detour)
    }
  }

  detours
}

fn way_round(town: Town, barricades: [Step], street: Street, trip: Trip) -> Detour? {
  proved require street.points.has(trip.from) and street.points.has(trip.to)
  claim (result is not none) == can_be_made(town, barricades, trip)
  claim if result is some(detour) {
    serves(town, barricades, street, trip, detour)
      and access.is_legal(town, barricades, detour.route)
      and detour.can_rejoin == is_clear_onward(town, barricades, street, detour.route)
  }

  route = part_off(street, try shortest_route(town, barricades, trip))
  Detour { street: street.name, can_rejoin: can_carry_on(town, barricades, street, route), route }
}

fn can_carry_on(town: Town, barricades: [Step], street: Street, route: [Point]) -> Bool {
  claim result == is_clear_onward(town, barricades, street, route)

  points = street.points
  (some(left), some(back)) = (points.find(route[0]), points.find(route[route.size - 1]))
    else panic("a detour starts and ends on its street")
  onward = if left < back { 1 } else { -1 }
  lanes = access.open_lanes(town, barricades)

  var here = back
  while points.get(here + onward) is some(next)
      and lanes.has(Step { from: points[here], to: next }) {
    invariant 0 <= here < points.size and if left < back { back <= here } else { here <= back }
    invariant every i in back..here {
      access.may_drive(town, barricades, Step { from: points[i], to: points[i + 1] })
    }

    invariant every i in here..back {
      access.may_drive(town, barricades, Step { from: points[i + 1], to: points[i] })
    }

    invariant every i in back + 1..here + 1 { not town.is_junction(points[i]) }
    invariant every i in here..back { not town.is_junction(points[i]) }

    if town.is_junction(next) { return true }
    here += onward
  }

  false
}

fn shortest_route(town: Town, barricades: [Step], trip: Trip) -> Route? {
  claim if result is some(route) { connects(town, barricades, route, trip) }
  claim every other: [Point] {
    if connects(town, barricades, other, trip) {
      result is some(route) and route.size <= other.size
    }
  }

  routes.shortest_from([trip.from], access.open_lanes(town, barricades)).get(trip.to)
}

// From where a route first leaves the street to where it last rejoins it. A detour is signed from
// there, so that nobody is led up to a barricade only to turn back.
fn part_off(street: Street, route: [Point]) -> Route {
  proved require route.size > 0
    and street.points.has(route[0])
    and street.points.has(route[route.size - 1])
  claim is_part_of(route, street, result)

  first = route.find_where(point => not street.points.has(point)) else return route
  last = route.find_last_where(point => not street.points.has(point)) else panic("there's a first")
  route[first - 1..last + 2]
}

// The turnings that would take a driver from an open road to somewhere with no way out.
pub fn trap_entrances(town: Town, barricades: [Step], found: Access) -> List<Step> {
  claim every lane: Step {
    result.has(lane)
      == (access.may_drive(town, barricades, lane)
        and found.is_open(lane.from)
        and not found.ways_out.has(lane.to))
  }

  access.open_lanes(town, barricades)
    .filter(lane => found.is_open(lane.from) and not found.ways_out.has(lane.to))
}
