// Puts places and routes into words that a road crew could follow.
import ./closure { Stretch }
import ./detours { Detour }
import ./geography { Town }
import ./grid { Heading, Point, Step, meters_per_step }

pub fn place(town: Town, spot: Step) -> Text {
  "{town.street_of(spot).name}, {position(town, spot)}"
}

// Says where a spot is on its street, as in "30 m east of Birch Street".
pub fn position(town: Town, spot: Step) -> Text {
  street = town.street_of(spot)
  in_line = street.points.filter(point => town.is_junction(point) and is_in_line(point, spot))
  junction =
    in_line.min_by(point => meters_to(spot, point)) else panic("every straight has a junction")
  far_end = if junction == spot.to { spot.from } else { spot.to }
  side = junction.heading_to(far_end).name
  "{meters_to(spot, junction)} m {side} of {landmark(town, street.name, junction)}"
}

fn is_in_line(point: Point, spot: Step) -> Bool {
  (point.x == spot.from.x and point.x == spot.to.x)
    or (point.y == spot.from.y and point.y == spot.to.y)
}

// A barricade stands halfway along its step.
fn meters_to(spot: Step, point: Point) -> Int {
  (point.steps_to(spot.from) + point.steps_to(spot.to)) * meters_per_step / 2
}

fn landmark(town: Town, street: Str, point: Point) -> Text {
  town.streets_at(point).first_where(name => name != street) else "its dead end"
}

pub fn extent(town: Town, stretch: Stretch) -> Text {
  from = boundary(town, stretch.street, stretch.first_barricade, stretch.points[0])
  to = boundary(
    town,
    stretch.street,
    stretch.last_barricade,
    stretch.points[stretch.points.size - 1],
  )
  "{stretch.street}, from {from} to {to}"
}

fn boundary(town: Town, street: Str, barricade: Step?, end: Point) -> Text {
  if barricade is some(spot) { position(town, spot) } else { landmark(town, street, end) }
}

pub fn trap_warning(town: Town, entrance: Step) -> Text {
  street = town.street_of(entrance).name
  "Post “No entry” on {street}, {entrance.heading().name} of {landmark(town, street, entrance.from)}. Drivers who turn in there have no way out."
}

pub fn detour_title(detour: Detour) -> Text {
  heading = detour.route[0].heading_to(detour.route[detour.route.size - 1])
  "{detour.street}, {heading.name}bound ({(detour.route.size - 1) * meters_per_step} m)"
}

// A part of a route that runs straight along one street.
data Leg { street: Text, heading: Heading, meters: Int }

pub fn directions(town: Town, detour: Detour) -> List<Text> {
  var legs = List<Leg>()
  for step in grid.steps_along(detour.route) {
    street = town.street_of(step).name
    if legs.last()?.street != street or legs.last()?.heading != step.heading() {
      legs.push(Leg { street, heading: step.heading(), meters: 0 })
    }

    legs[legs.size - 1].meters += meters_per_step
  }

  ending = if detour.can_rejoin {
    "Rejoin {detour.street}"
  } else {
    "Detour ends on {legs[legs.size - 1].street}"
  }

  legs.map(leg => "Follow {leg.street} {leg.heading.name} for {leg.meters} m") + [ending]
}
