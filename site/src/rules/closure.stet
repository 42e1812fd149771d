// Tells the part of town that's closed for the party from the parts that are only cut off by it.
import ./access { Access }
import ./geography { Street, Town }
import ./grid { Point, Step }

pub table Impact | label: Str           | explanation: Str {
  inside         | "Inside the closure" | "It's on the closed part of the street."
  cut_off        | "Cut off"            | "The barricades leave it no way in or out by car."
  no_way_in      | "No way in"          | "Cars can leave, but one-way streets give them no way back."
  no_way_out     | "No way out"         | "Cars can arrive, but one-way streets give them no way to leave."
  unaffected     | "Not affected"       | "It keeps its way in and out by car."
}

// A piece of one street, with a barricade or the street's own end at each end.
pub data Stretch {
  street: Text,
  points: List<Point>,
  first_barricade: Step?,
  last_barricade: Step?,
}

pub fn Stretch.barricades(self) -> List<Step> {
  [@first_barricade, @last_barricade].filter_map(end => end)
}

pub data Closure { access: Access, stretches: List<Stretch> }

// A stretch is closed if it has a barricade of its own, and no car can get into it or out of it.
pub fn find(town: Town, barricades: [Step]) -> Closure {
  found = access.survey(town, barricades)
  closed = town.streets.flat_map(street => split(street, barricades)).filter(stretch => {
    not stretch.barricades().is_empty() and is_sealed(stretch, found)
  })

  // A barricade at a side street's mouth leaves a stretch that's just the junction. That adds
  // nothing if the junction is already in a longer one.
  var stretches = List<Stretch>(), covered = Set<Point>()
  for stretch in closed.sorted_by(it => -it.points.size) {
    if stretch.points.size > 1 or not covered.has(stretch.points[0]) { stretches.push(stretch) }
    covered.extend(stretch.points)
  }

  Closure { access: found, stretches }
}

pub fn Closure.has(self, point: Point) -> Bool { @stretches.any(it => it.points.has(point)) }

pub fn Closure.borders(self, barricade: Step) -> Bool { @has(barricade.from) or @has(barricade.to) }

pub fn Closure.impact_at(self, point: Point) -> Impact {
  claim (result == :unaffected) == @access.is_open(point)

  match (@access.ways_in.has(point), @access.ways_out.has(point)) {
    (true, true) => :unaffected
    (true, false) => :no_way_out
    (false, true) => :no_way_in
    (false, false) => if @has(point) { :inside } else { :cut_off }
  }
}

// The mouths of the side streets by which cars still enter or leave the road between two
// barricades. A stretch that only lies between two closures isn't meant to be closed itself.
pub fn Closure.gaps(self, town: Town, barricades: [Step]) -> List<Step> {
  unfinished = town.streets.flat_map(street => split(street, barricades)).filter(stretch => {
    ends = stretch.barricades()
    ends.size == 2 and not ends.all(end => @borders(end)) and not is_sealed(stretch, @access)
  })

  area = Set.of(unfinished.flat_map(stretch => stretch.points))
  mouths = town.barricade_spots().filter(spot => {
    area.has(spot.from) != area.has(spot.to) and not barricades.has(spot)
  })

  // With every mouth shut, a dead end has no traffic of its own, so it needs no barricade.
  shut = access.survey(town, barricades + mouths)
  mouths.filter(mouth => shut.has_traffic(mouth.from) or shut.has_traffic(mouth.to))
}

fn is_sealed(stretch: Stretch, found: Access) -> Bool {
  not stretch.points.any(point => found.has_traffic(point))
}

// Cuts a street at each of its barricades.
fn split(street: Street, barricades: [Step]) -> List<Stretch> {
  var stretches = List<Stretch>()
  var current = Stretch {
    street: street.name,
    points: [street.points[0]],
    first_barricade: none,
    last_barricade: none,
  }

  for step in street.steps() {
    if barricades.has(step) {
      stretches.push(Stretch { ..current, last_barricade: step })
      current = Stretch {
        street: street.name,
        points: [],
        first_barricade: step,
        last_barricade: none,
      }
    }

    current.points.push(step.to)
  }

  stretches + [current]
}
