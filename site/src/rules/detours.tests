import ./grid { at, through }
import ./helpers {
  SpotNumber, barricades_at, east_of, middle_of_maple, mouth_of_wren_court, south_of,
}
import ./larkfield { town }

fn routes_round(barricades: [Step]) -> List<Route> {
  find(town, barricades).map(detour => detour.route)
}

test "a closed through street has a detour each way" {
  eastward = through([at(5, 7), at(5, 1), at(17, 1), at(17, 7)])
  found = routes_round(middle_of_maple + [south_of(17, 12)])
  expect found[..2] == [eastward, eastward.reversed()]
}

test "a detour uses a one-way street in one direction only, and never turns back" {
  expect routes_round([east_of(14, 7)]) == [
    through([at(10, 7), at(10, 13), at(17, 13), at(17, 7)]),
    through([at(17, 7), at(17, 1), at(13, 1), at(13, 7)]),
  ]
}

test "a one-way street has one detour, and a dead end has none" {
  expect routes_round([south_of(13, 3)]).size == 1
  expect routes_round([mouth_of_wren_court]).is_empty()
}

test "in Larkfield, every interrupted trip has a way round" (chosen: List<SpotNumber>) {
  barricades = barricades_at(chosen)
  found = access.survey(town, barricades)
  for street in town.streets {
    for trip in broken_trips(town, street, barricades, found) {
      expect shortest_route(town, barricades, trip) is some(route)
        and route.any(point => not street.points.has(point))
    }
  }
}

// A plain model of Larkfield's traffic, which shares no code with the rules.
data Roads { onward: Map<Point, List<Point>> }

fn Roads.new(barricades: [Step]) -> Roads {
  var onward = Map<Point, List<Point>>()
  for street in town.streets {
    for i in 1..street.points.size {
      (back, ahead) = (street.points[i - 1], street.points[i])
      if barricades.has(Step { from: back, to: ahead }) { continue }
      onward.get_or_insert(back, []).push(ahead)
      if street.traffic != :one_way { onward.get_or_insert(ahead, []).push(back) }
    }
  }

  Roads { onward }
}

// How many steps it is to each point that a car can reach.
fn Roads.distances(self, from: Point) -> Map<Point, Int> {
  var distances = Map<Point, Int>(), waiting = Deque<Point>()
  distances[from] = 0
  waiting.push_back(from)
  while waiting.pop_front() is some(here) {
    for next in @onward.get(here) else [] {
      if distances.has(next) { continue }
      distances[next] = distances[here] + 1
      waiting.push_back(next)
    }
  }

  distances
}

// The main roads join the gateways both ways, so either gateway will do.
fn Roads.is_open(self, point: Point) -> Bool {
  @distances(at(0, 0)).has(point) and @distances(point).has(at(0, 0))
}

// The trips that need a detour, as the street's points from one open junction to the next.
fn blocked_trips(roads: Roads, street: Street, barricades: [Step]) -> List<Route> {
  stops = List.filled_by(street.points.size, i => i).filter(i => {
    town.streets.count(it => it.points.has(street.points[i])) > 1
      and roads.is_open(street.points[i])
  })

  var trips = List<Route>()
  for i in 1..stops.size {
    trip: Route = street.points[stops[i - 1]..stops[i] + 1]
    if not barricades.any(it => trip.has(it.from) and trip.has(it.to)) { continue }
    trips.push(trip)
    if street.traffic != :one_way { trips.push(trip.reversed()) }
  }

  trips
}

fn check_detours(barricades: [Step]) {
  roads = Roads(barricades)
  found = find(town, barricades)
  var checked = 0
  for street in town.streets {
    for trip in blocked_trips(roads, street, barricades) {
      detour = found.get(checked) else panic("a trip along {street.name} has no detour")
      checked += 1
      expect detour.street == street.name
      check_way_round(roads, street, trip, detour.route)
    }
  }

  expect checked == found.size
}

fn check_way_round(roads: Roads, street: Street, trip: [Point], route: [Point]) {
  for i in 1..route.size { expect roads.onward[route[i - 1]].has(route[i]) }

  // It turns off the street at once, and isn't back on it until its last step.
  (leaves, rejoins) = (route[0], route[route.size - 1])
  expect street.points.has(leaves) and not street.points.has(route[1])
  expect street.points.has(rejoins) and not street.points.has(route[route.size - 2])

  // Driving to its start, along it and on from its end is as short as any way to make the trip.
  (from, to) = (trip[0], trip[trip.size - 1])
  (lead_in, lead_out) = (roads.distances(from)[leaves], roads.distances(rejoins)[to])
  expect lead_in + route.size - 1 + lead_out == roads.distances(from)[to]
  expect lead_in == steps_apart(street, from, leaves)
    and lead_out == steps_apart(street, rejoins, to)
}

fn steps_apart(street: Street, first: Point, second: Point) -> Int {
  [some(i), some(j)] = [street.points.find(first), street.points.find(second)]
    else panic("both points are on the street")
  (i - j).abs()
}

test "each blocked trip gets one shortest detour, and nothing else does" (
  chosen: List<SpotNumber>,
) {
  check_detours(barricades_at(chosen))
}

test "one barricade anywhere gets its detours, by itself or beside a closure" {
  others = each([], middle_of_maple)
  for spot in larkfield.spots { check_detours(others + [spot]) }
}

test "the top of a one-way street that leads to a barricade is a trap" {
  found = access.survey(town, middle_of_maple)
  expect trap_entrances(town, middle_of_maple, found) == [south_of(13, 1)]
}
