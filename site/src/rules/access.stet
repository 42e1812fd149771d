// Works out from the barricades which homes still have a way in and a way out by car.
import ./geography { Address, Street, Town }
import ./grid { Point, Step }
import ./routes

// Some street leads straight from one point to the other, and no barricade is between them.
pub spec fn may_drive(town: Town, barricades: [Step], step: Step) -> Bool {
  not barricades.has(step)
    and not barricades.has(Step { from: step.to, to: step.from })
    and any street in town.streets { allows(street, step) }
}

spec fn allows(street: Street, step: Step) -> Bool {
  any i in 1..street.points.size {
    (street.points[i - 1] == step.from and street.points[i] == step.to)
      or (street.traffic != :one_way
        and street.points[i] == step.from
        and street.points[i - 1] == step.to)
  }
}

pub spec fn is_legal(town: Town, barricades: [Step], route: [Point]) -> Bool {
  route.size > 0 and every i in 1..route.size {
    may_drive(town, barricades, Step { from: route[i - 1], to: route[i] })
  }
}

pub spec fn has_way_in(town: Town, barricades: [Step], point: Point) -> Bool {
  any route: [Point] {
    is_legal(town, barricades, route)
      and town.gateways.has(route[0])
      and route[route.size - 1] == point
  }
}

pub spec fn has_way_out(town: Town, barricades: [Step], point: Point) -> Bool {
  any route: [Point] {
    is_legal(town, barricades, route)
      and route[0] == point
      and town.gateways.has(route[route.size - 1])
  }
}

pub fn open_lanes(town: Town, barricades: [Step]) -> List<Step> {
  claim every step: Step { result.has(step) == may_drive(town, barricades, step) }

  town.streets.flat_map(lanes_of)
    .filter(lane => not barricades.has(lane) and not barricades.has(lane.reversed()))
}

fn lanes_of(street: Street) -> List<Step> {
  claim every step: Step { result.has(step) == allows(street, step) }

  forward = street.steps()
  if street.traffic == :one_way { forward } else { forward + forward.map(step => step.reversed()) }
}

// The points that a car can get to from outside the town, and those that it can leave town from.
pub data Access { ways_in: Set<Point>, ways_out: Set<Point> }

pub fn Access.is_open(self, point: Point) -> Bool { @ways_in.has(point) and @ways_out.has(point) }

pub fn Access.has_traffic(self, point: Point) -> Bool {
  @ways_in.has(point) or @ways_out.has(point)
}

pub fn survey(town: Town, barricades: [Step]) -> Access {
  claim every point: Point {
    result.ways_in.has(point) == has_way_in(town, barricades, point)
  }

  claim every point: Point {
    result.ways_out.has(point) == has_way_out(town, barricades, point)
  }

  lanes = open_lanes(town, barricades)
  Access {
    ways_in: routes.reached_from(town.gateways, lanes),
    ways_out: routes.leading_to(town.gateways, lanes),
  }
}

pub spec fn is_affected(town: Town, barricades: [Step], address: Address) -> Bool {
  any home in town.homes {
    home.address == address
      and not (has_way_in(town, barricades, home.curb) and has_way_out(town, barricades, home.curb))
  }
}

// Every household that loses its way in or its way out, and no other.
pub fn affected(town: Town, barricades: [Step]) -> Set<Address> {
  claim every address: Address {
    result.has(address) == is_affected(town, barricades, address)
  }

  access = survey(town, barricades)
  var addresses = Set<Address>()
  for home in town.homes {
    if not access.is_open(home.curb) { addresses.add(home.address) }
  }

  addresses
}

// Nobody loses their say because the organizer put up another barricade.
pub proof fn more_barricades_free_nobody(town: Town, few: [Step], more: [Step], address: Address) {
  require every barricade in few { more.has(barricade) }
  claim if is_affected(town, few, address) { is_affected(town, more, address) }
}
