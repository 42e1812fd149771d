// Finds the through traffic that the barricades interrupt.
import ./access { Access }
import ./geography { Street, Town }
import ./grid { Point, Step }

pub data Trip { from: Point, to: Point }

// The trip goes from one end of a broken block to the other, in a direction that the street allows.
pub spec fn is_blocked(town: Town, barricades: [Step], street: Street, trip: Trip) -> Bool {
  opaque
  any j in 0..street.points.size {
    any i in 0..j {
      is_broken_block(town, barricades, street, i, j) and runs_between(street, i, j, trip)
    }
  }
}

spec fn runs_between(street: Street, i: Int, j: Int, trip: Trip) -> Bool {
  0 <= i < j < street.points.size
    and ((trip.from == street.points[i] and trip.to == street.points[j])
      or (street.traffic != :one_way
        and trip.from == street.points[j]
        and trip.to == street.points[i]))
}

// There's a barricade between one open junction of the street and the next.
spec fn is_broken_block(town: Town, barricades: [Step], street: Street, i: Int, j: Int) -> Bool {
  points = street.points
  0 <= i < j < points.size
    and is_open_junction(town, barricades, points[i])
    and is_open_junction(town, barricades, points[j])
    and (every k in i + 1..j { not is_open_junction(town, barricades, points[k]) })
    and any k in i + 1..j + 1 { barricades.has(Step { from: points[k - 1], to: points[k] }) }
}

spec fn is_open_junction(town: Town, barricades: [Step], point: Point) -> Bool {
  opaque
  town.streets.count(street => street.points.has(point)) > 1
    and access.has_way_in(town, barricades, point)
    and access.has_way_out(town, barricades, point)
}

pub spec fn is_surveyed(town: Town, barricades: [Step], found: Access) -> Bool {
  every point: Point {
    is_open_junction(town, barricades, point) == (town.is_junction(point) and found.is_open(point))
  }
}

// The trips along a street, from one open junction to the next, that a barricade interrupts.
pub fn broken_trips(town: Town, street: Street, barricades: [Step], found: Access) -> List<Trip> {
  proved require is_surveyed(town, barricades, found)
  claim every trip: Trip {
    result.has(trip) == is_blocked(town, barricades, street, trip)
  }

  claim every trip in result { street.points.has(trip.from) and street.points.has(trip.to) }

  points = street.points
  var trips = List<Trip>(), last_junction: Int? = none, is_broken = false
  for j, point in points {
    invariant if last_junction is some(i) {
      0 <= i < j
        and is_open_junction(town, barricades, points[i])
        and is_broken
          == any k in i + 1..j { barricades.has(Step { from: points[k - 1], to: points[k] }) }
    }

    invariant every k in (last_junction else -1) + 1..j {
      not is_open_junction(town, barricades, points[k])
    }

    invariant every trip in trips {
      is_blocked(town, barricades, street, trip) and points.has(trip.from) and points.has(trip.to)
    }

    if j > 0 and barricades.has(Step { from: points[j - 1], to: point }) { is_broken = true }
    if not (town.is_junction(point) and found.is_open(point)) { continue }

    if is_broken and last_junction is some(i) {
      trips.push(Trip { from: points[i], to: point })
      if street.traffic != :one_way { trips.push(Trip { from: point, to: points[i] }) }
    }

    (last_junction, is_broken) = (j, false)
  }

  trips
}
