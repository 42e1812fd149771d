// The parts of the diagram that never change.
import ../rules/grid { Heading, Point, Step, at }
import ../rules/larkfield { town }
import ./plot

// A street's name is painted along it, across the middle of this step.
const name_spots: List<Step> = [
  beside(at(2, 7), :east),
  beside(at(11, 7), :east),
  beside(at(9, 6), :north),
  beside(at(13, 3), :south),
  beside(at(10, 11), :south),
  beside(at(12, 10), :east),
  beside(at(5, 3), :south),
  beside(at(3, 10), :west),
  beside(at(8, 1), :east),
  beside(at(17, 9), :south),
  beside(at(0, 3), :south),
  beside(at(7, 13), :east),
]

fn beside(point: Point, heading: Heading) -> Step {
  Step { from: point, to: point.toward(heading) }
}

// Whether a street's name is painted over this point.
pub fn has_name_at(point: Point) -> Bool {
  name_spots.any(name => name.from == point or name.to == point)
}

// Arrows go wherever a one-way street's name leaves room.
const arrow_spots = town.streets.filter(street => street.traffic == :one_way).flat_map(street => {
  street.steps().filter(
    step => not name_spots.any(name => street.has(name) and name.from.steps_to(step.from) <= 1)
  )
})

pub view Ground() {
  <rect class="grass" width={plot.width} height={plot.height}/>
  <g transform="translate({plot.x(at(1, 3))} {plot.y(at(1, 3))})">
    <rect class="park" x="-20" y="-68" width="136" height="182" rx="26"/>
    <path class="pond" d="M-4 14C-4-16 36-22 58-12S108 0 102 32 60 62 38 56-4 46-4 14Z"/>
    <text class="pond-name" x="49" y="26">"Mill Pond"</text>
  </g>
  for i, tree in larkfield.trees key i {
    <g class="tree" transform="translate({plot.x(tree)} {plot.y(tree)}) rotate({i * 77})">
      <circle cx="-5" cy="-3" r={9 + i % 3}/>
      <circle class="sapling" cx="7" cy="6" r={6 + i % 2 * 2}/>
    </g>
  }
}

pub view Roads() {
  <g class="sidewalk"><Network/></g>
  <g class="asphalt"><Network/></g>
}

view Network() {
  for street in town.streets key street.name {
    <polyline
      class.main={street.traffic == :main_road}
      points={plot.line(off_the_edge(street.points))}
    />
  }
}

// A road that ends at a gateway is drawn running on out of sight.
fn off_the_edge(points: [Point]) -> List<Point> {
  var drawn = List<Point>()
  for step in grid.steps_along(points) {
    if town.gateways.has(step.from) { drawn.push(step.from.toward(step.reversed().heading())) }
    drawn.extend([step.from, step.to])
    if town.gateways.has(step.to) { drawn.push(step.to.toward(step.heading())) }
  }

  drawn
}

pub view Markings() {
  for i, step in arrow_spots key i {
    <path class="arrow" d="M-9 0H8M2-5 8 0 2 5" transform={plot.onto(step)}/>
  }
  for i, step in name_spots key i {
    turn = if step.from.x == step.to.x { -90 } else { 0 }
    <text
      class="street-name"
      y="4"
      transform="translate({plot.middle_x(step)} {plot.middle_y(step)}) rotate({turn})"
    >
      {town.street_of(step).name}
    </text>
  }
}
