// Tells the part of town that's closed for the party from the parts that are only cut off by it.
import ./access { Access }
import ./geography { Street, Town }
import ./grid { Point, Step }

part proofs/closure

pub table Impact | label: Str           | explanation: Str {
  inside         | "Inside the closure" | "It's on the closed part of the street."
  cut_off        | "Cut off"            | "The barricades leave it no way in or out by car."
  no_way_in      | "No way in"          | "Cars can leave, but one-way streets give them no way back."
  no_way_out     | "No way out"         | "Cars can arrive, but one-way streets give them no way to leave."
  unaffected     | "Not affected"       | "It keeps its way in and out by car."
}

// A piece of one street, with a barricade or the street's own end at each end.
pub data Stretch {
  street: Text,
  points: List<Point>,
  first_barricade: Step?,
  last_barricade: Step?,
}

pub fn Stretch.barricades(self) -> List<Step> {
  claim result.is_empty() == (@first_barricade is none and @last_barricade is none)

  [@first_barricade, @last_barricade].filter_map(end => end)
}

pub data Closure { access: Access, stretches: List<Stretch> }

// A stretch is closed if it has a barricade of its own, and no car can get into it or out of it.
pub spec fn is_closed(town: Town, barricades: [Step], stretch: Stretch) -> Bool {
  (any street in town.streets { is_stretch_of(street, barricades, stretch) })
    and (stretch.first_barricade is not none or stretch.last_barricade is not none)
    and every point in stretch.points { is_free_of_cars(town, barricades, point) }
}

pub spec fn closes_a_street(town: Town, barricades: [Step]) -> Bool {
  any stretch: Stretch { is_closed(town, barricades, stretch) }
}

spec fn is_free_of_cars(town: Town, barricades: [Step], point: Point) -> Bool {
  not access.has_way_in(town, barricades, point) and not access.has_way_out(town, barricades, point)
}

spec fn is_stretch_of(street: Street, barricades: [Step], stretch: Stretch) -> Bool {
  opaque
  any start in 0..street.points.size { starts_at(street, barricades, stretch, start) }
}

// It runs from one barricade or end of the street to the next, with no barricade on the way.
spec fn starts_at(street: Street, barricades: [Step], stretch: Stretch, start: Int) -> Bool {
  end = start + stretch.points.size
  0 <= start < end <= street.points.size
    and stretch.street == street.name
    and stretch.points == street.points[start..end]
    and stretch.first_barricade == barricade_before(street, barricades, start)
    and stretch.last_barricade == barricade_before(street, barricades, end)
    and (start == 0 or stretch.first_barricade is not none)
    and (end == street.points.size or stretch.last_barricade is not none)
    and every i in start + 1..end { barricade_before(street, barricades, i) is none }
}

spec fn barricade_before(street: Street, barricades: [Step], i: Int) -> Step? {
  if not 0 < i < street.points.size { return none }
  step = Step { from: street.points[i - 1], to: street.points[i] }
  if barricades.has(step) { step } else { none }
}

pub fn find(town: Town, barricades: [Step]) -> Closure {
  claim every stretch in result.stretches { is_closed(town, barricades, stretch) }
  claim result.stretches.is_empty() == not closes_a_street(town, barricades)

  // The council is told of every closed stretch, unless it's a street's mouth that another covers.
  claim every stretch: Stretch {
    if is_closed(town, barricades, stretch) { is_listed(stretch, result.stretches) }
  }

  // No street is closed from one barricade to another without the council being told. This says so
  // without `is_listed`, whose exception once let such a stretch go unlisted.
  claim every stretch: Stretch {
    if is_closed(town, barricades, stretch)
        and stretch.first_barricade is not none
        and stretch.last_barricade is not none {
      result.stretches.has(stretch)
    }
  }

  // Nobody is told that it's safe to play where a car can come.
  claim every point: Point {
    if result.has(point) { not access.has_way_in(town, barricades, point) }
  }

  claim every point: Point {
    result.access.ways_in.has(point) == access.has_way_in(town, barricades, point)
      and result.access.ways_out.has(point) == access.has_way_out(town, barricades, point)
  }

  found = access.survey(town, barricades)
  every_stretch = town.streets.flat_map(street => split(street, barricades))
  prove every stretch: Stretch {
    every_stretch.has(stretch)
      == any street in town.streets { is_stretch_of(street, barricades, stretch) }
  }

  closed = every_stretch.filter(it => not it.barricades().is_empty() and is_sealed(it, found))
  prove every stretch: Stretch { closed.has(stretch) == is_closed(town, barricades, stretch) }
  prove if closed.size > 0 { is_closed(town, barricades, closed[0]) }
  Closure { access: found, stretches: without_spare_mouths(closed) }
}

// A barricade at a side street's mouth leaves a stretch that's just the junction. That adds nothing
// if the junction is already in a longer one.
fn without_spare_mouths(closed: [Stretch]) -> List<Stretch> {
  claim every stretch in result { closed.has(stretch) }
  claim every stretch in closed { is_listed(stretch, result) }

  var stretches = List<Stretch>()
  longest_first = closed.sorted_by(it => (-it.points.size, is_mouth(it)))
  for at, stretch in longest_first {
    invariant every it in longest_first[..at] { is_listed(it, stretches) }

    is_spare = is_mouth(stretch) and stretches.any(it => it.points.has(stretch.points[0]))
    if not is_spare { stretches.push(stretch) }
  }

  stretches
}

// One point, between a barricade and the street's own end.
fn is_mouth(stretch: Stretch) -> Bool {
  stretch.points.size == 1 and (stretch.first_barricade is none or stretch.last_barricade is none)
}

spec fn is_listed(stretch: Stretch, stretches: [Stretch]) -> Bool {
  stretches.has(stretch)
    or (stretch.points.size == 1
      and (stretch.first_barricade is none or stretch.last_barricade is none)
      and any other in stretches { other.points.has(stretch.points[0]) })
}

pub fn Closure.has(self, point: Point) -> Bool {
  claim result == any stretch in @stretches { stretch.points.has(point) }

  @stretches.any(it => it.points.has(point))
}

fn Closure.borders(self, barricade: Step) -> Bool { @has(barricade.from) or @has(barricade.to) }

// A barricade closes something if it stands at a closed stretch, or if what's closed would be
// different without it.
pub spec fn closes_something(town: Town, barricades: [Step], spot: Step) -> Bool {
  stretches = find(town, barricades).stretches
  (any stretch in stretches { stretch.points.has(spot.from) or stretch.points.has(spot.to) })
    or find(town, all_but(spot, barricades)).stretches != stretches
}

// The barricades that close nothing yet.
pub fn idle_barricades(town: Town, barricades: [Step]) -> List<Step> {
  claim every spot: Step {
    result.has(spot) == (barricades.has(spot) and not closes_something(town, barricades, spot))
  }

  // Taking down any one of them opens no closure.
  claim every spot in result {
    every stretch in find(town, barricades).stretches {
      is_closed(town, all_but(spot, barricades), stretch)
    }
  }

  // One that's far from a closure may still keep cars off a one-way street that leads into it.
  closure = find(town, barricades)
  barricades.filter(spot => {
    not closure.borders(spot)
      and find(town, all_but(spot, barricades)).stretches == closure.stretches
  })
}

fn all_but(spot: Step, barricades: [Step]) -> List<Step> { barricades.filter(it => it != spot) }

pub fn Closure.impact_at(self, point: Point) -> Impact {
  claim (result == :unaffected) == @access.is_open(point)
  claim (result is :unaffected | :no_way_out) == @access.ways_in.has(point)
  claim (result is :unaffected | :no_way_in) == @access.ways_out.has(point)
  claim (result == :inside) == (@has(point) and not @access.has_traffic(point))

  match (@access.ways_in.has(point), @access.ways_out.has(point)) {
    (true, true) => :unaffected
    (true, false) => :no_way_out
    (false, true) => :no_way_in
    (false, false) => if @has(point) { :inside } else { :cut_off }
  }
}

// The mouths of the side streets by which cars still enter or leave the road between two
// barricades. A stretch that only lies between two closures isn't meant to be closed itself.
pub fn Closure.gaps(self, town: Town, barricades: [Step]) -> List<Step> {
  unfinished = town.streets.flat_map(street => split(street, barricades)).filter(stretch => {
    ends = stretch.barricades()
    ends.size == 2 and not ends.all(end => @borders(end)) and not is_sealed(stretch, @access)
  })

  area = Set.of(unfinished.flat_map(stretch => stretch.points))
  mouths = town.barricade_spots().filter(spot => {
    area.has(spot.from) != area.has(spot.to) and not barricades.has(spot)
  })

  // With every mouth shut, a dead end has no traffic of its own, so it needs no barricade.
  shut = access.survey(town, barricades + mouths)
  mouths.filter(mouth => shut.has_traffic(mouth.from) or shut.has_traffic(mouth.to))
}

fn is_sealed(stretch: Stretch, found: Access) -> Bool {
  not stretch.points.any(point => found.has_traffic(point))
}

// Cuts a street at each of its barricades.
fn split(street: Street, barricades: [Step]) -> List<Stretch> {
  claim every stretch: Stretch {
    result.has(stretch) == is_stretch_of(street, barricades, stretch)
  }

  var stretches = List<Stretch>()
  var current = Stretch {
    street: street.name,
    points: [street.points[0]],
    first_barricade: none,
    last_barricade: none,
  }

  spec var start = 0
  for at, step in street.steps() {
    invariant 0 <= start <= at and current.points == street.points[start..at + 1]
    invariant current.street == street.name and current.last_barricade is none
    invariant start == 0 or current.first_barricade is not none
    invariant every stretch in stretches { is_stretch_of(street, barricades, stretch) }
    invariant every earlier in 0..start {
      every stretch: Stretch {
        if starts_at(street, barricades, stretch, earlier) { stretches.has(stretch) }
      }
    }

    if barricades.has(step) {
      proof is_the_only_stretch(
        street,
        barricades,
        Stretch { ..current, last_barricade: step },
        start,
      )
      spec start = at + 1
      stretches.push(Stretch { ..current, last_barricade: step })
      current = Stretch {
        street: street.name,
        points: [],
        first_barricade: step,
        last_barricade: none,
      }
    }

    current.points.push(step.to)
  }

  proof is_the_only_stretch(street, barricades, current, start)
  stretches + [current]
}
