// Larkfield is the made-up neighborhood that the page is about.
import ./grid { Point, at }
import ./geography { Address, Home, Street, Town, Traffic }

pub const town = build()
pub const spots = town.barricade_spots()

// Each character is a point of the grid. An arrow is a house, which points at the road that its
// driveway joins, and N, E, S or W is a duplex that does the same. A star is a tree. The roads are
// only here to read the picture by, since `streets` lays them out.
const lots: List<Text> = [
  "|*vvv*vvSv*vv*vv*.*",
  "+----+-------+---+.",
  "|*.*>|<^*^^*>|<^*|<",
  "|...*|<*.v.*>|<.>|*",
  "|...>|W.>|<.*|<*.|<",
  "|*.*.|<*>|<*>|*.>|<",
  "|.vvv|vvS|vvv|vv*|<",
  "+----+---++--+---+*",
  "|*^^^|^^^^|^N*^^*|<",
  "|.vv*|<*.>|*vvv.*|*",
  "+----+<.*>+----<.|<",
  "|*^N.|<..*|<^^^*>|<",
  "|..*>|*.*>|<.*..*|*",
  "+----+----+------+-",
]

pub const width = lots[0].size
pub const height = lots.size
pub const trees = points_marked('*')

fn streets() -> List<Street> {
  [
    street("Maple Street", :two_way, [at(0, 7), at(17, 7)]),
    street("Wren Court", :two_way, [at(9, 7), at(9, 4)]),
    street("Mill Lane", :one_way, [at(13, 1), at(13, 7)]),
    street("Tanner Row", :one_way, [at(10, 7), at(10, 13)]),
    street("Maple Court", :two_way, [at(10, 10), at(14, 10)]),
    street("Birch Street", :two_way, [at(5, 1), at(5, 13)]),
    street("Chapel Lane", :one_way, [at(5, 10), at(0, 10)]),
    street("Orchard Avenue", :two_way, [at(0, 1), at(17, 1), at(17, 13)]),
    street("Station Road", :main_road, [at(0, 0), at(0, 13)]),
    street("Harbor Road", :main_road, [at(0, 13), at(18, 13)]),
  ]
}

fn street(name: Str, traffic: Traffic, corners: [Point]) -> Street {
  Street { name, traffic, points: grid.through(corners) }
}

fn build() -> Town {
  Town { streets: streets(), gateways: [at(0, 0), at(18, 13)], homes: streets().flat_map(homes_on) }
}

// Numbers go up along the street, with the odd ones on the left and at a dead end.
fn homes_on(street: Street) -> List<Home> {
  var homes = List<Home>(), next_odd = 1, next_even = 2
  for step in street.steps() {
    ahead = step.heading()
    for side in [ahead.turned_left(), ahead.turned_right(), ahead] {
      (lot, curb) = (step.to.toward(side), step.to)
      if facing(mark_at(lot)) != lot.heading_to(curb) { continue }

      edit number = if side == ahead.turned_right() { next_even } else { next_odd }
      for unit in units(mark_at(lot)) {
        homes.push(Home { address: Address { street: street.name, number, unit }, lot, curb })
      }

      number += 2
    }
  }

  homes.sorted_by(home => home.address.number)
}

table facing(mark: u8) -> grid.Heading? {
  '^' or 'N' => :north
  '>' or 'E' => :east
  'v' or 'S' => :south
  '<' or 'W' => :west
  else       => none
}

fn units(mark: u8) -> List<Text> {
  if mark is 'N' | 'E' | 'S' | 'W' { ["A", "B"] } else { [""] }
}

fn mark_at(point: Point) -> u8 {
  if 0 <= point.x < width and 0 <= point.y < height { lots[point.y][point.x] } else { '.' }
}

fn points_marked(mark: u8) -> List<Point> {
  List
    .filled_by(width * height, i => at(i % width, i / width))
    .filter(point => mark_at(point) == mark)
}
