import ./geography { Street }
import ./grid { at }
import ./helpers {
  SpotNumber, barricades_at, east_of, middle_of_maple, mouth_of_wren_court, south_of,
}
import ./larkfield { town }

test "a spot is measured from the nearest junction that's in line with it" {
  expect position(town, east_of(6, 7)) == "30 m east of Birch Street"
  expect position(town, south_of(13, 6)) == "10 m north of Maple Street"
  expect position(town, south_of(17, 1)) == "110 m north of Maple Street"
}

test "no two spots are described alike" {
  described = larkfield.spots.map(spot => (town.street_of(spot).name, position(town, spot)))
  expect Set.of(described).size == described.size
}

test "a closure is described from end to end" {
  expect extent(town, closure.find(town, middle_of_maple).stretches[0])
    == "Maple Street, from 30 m west of Wren Court to 30 m east of Mill Lane"
  expect extent(town, closure.find(town, [mouth_of_wren_court]).stretches[0])
    == "Wren Court, from 10 m north of Maple Street to its dead end"
}

fn extents(barricades: [Step]) -> List<Text> {
  closure.find(town, barricades).stretches.map(stretch => extent(town, stretch))
}

test "a closure that runs to the end of its street names the street that it meets" {
  expect extents([east_of(7, 7), east_of(14, 7), south_of(13, 1), south_of(10, 7)]) == [
    "Maple Street, from 30 m west of Wren Court to 30 m east of Mill Lane",
    "Mill Lane, from 10 m south of Orchard Avenue to Maple Street",
  ]

  expect extents([south_of(10, 7), south_of(10, 12), east_of(12, 10)]) == [
    "Tanner Row, from 10 m south of Maple Street to 10 m north of Harbor Road",
    "Maple Court, from Tanner Row to 50 m east of Tanner Row",
    "Maple Court, from 50 m east of Tanner Row to its dead end",
  ]
}

test "a street that's closed just at a junction is named, and not the side street's mouth" {
  expect extents([east_of(12, 1), east_of(13, 1), south_of(13, 1)])
    == ["Orchard Avenue, from 10 m west of Mill Lane to 10 m east of Mill Lane"]
}

test "a “No entry” sign is placed from the junction where drivers would turn in" {
  expect trap_warning(town, south_of(10, 7))
    .starts_with("Post “No entry” on Tanner Row, south of Maple Street.")
}

test "a detour is given street by street, with a new line where a street turns a corner" {
  barricades = [east_of(14, 7)]
  detour = detours.find(town, barricades)[1]
  expect detour_title(detour) == "Maple Street, westbound (320 m)"
  expect directions(town, detour) == [
    "Follow Orchard Avenue north for 120 m",
    "Follow Orchard Avenue west for 80 m",
    "Follow Mill Lane south for 120 m",
    "Rejoin Maple Street",
  ]
}

fn last_lines(barricades: [Step]) -> List<Text> {
  detours.find(town, barricades).filter_map(detour => directions(town, detour).last())
}

test "a detour that comes out at a one-way street's exit doesn't say to rejoin it" {
  [mill_lane] = detours.find(town, [south_of(13, 2), south_of(13, 3)]) else panic("there's one")
  expect directions(town, mill_lane)[2..]
    == ["Follow Maple Street west for 80 m", "Detour ends on Maple Street"]

  chapel_lane = [east_of(4, 10).reversed(), east_of(3, 10).reversed()]
  expect last_lines(chapel_lane) == ["Detour ends on Station Road"]
  expect last_lines([south_of(10, 7), south_of(10, 8)]) == ["Detour ends on Harbor Road"]
}

test "a detour doesn't say to rejoin a street that ends there, or that leads to a barricade" {
  expect last_lines([east_of(0, 7), east_of(1, 7), east_of(5, 7), east_of(6, 7)]) == [
    "Detour ends on Birch Street",
    "Detour ends on Station Road",
    "Rejoin Maple Street",
    "Detour ends on Birch Street",
  ]
}

fn street_named(name: Str) -> read Street {
  town.streets.first_where(street => street.name == name) else panic("there's no {name}")
}

// One step from a point, by a compass of the test's own.
fn next_to(point: Point, compass: Str) -> Point {
  match compass {
    "north" => at(point.x, point.y - 1)
    "south" => at(point.x, point.y + 1)
    "east" => at(point.x + 1, point.y)
    "west" => at(point.x - 1, point.y)
    else => panic("{compass} isn't a direction")
  }
}

fn crossing(first: Str, second: Str) -> Point {
  shared = street_named(first).points.filter(point => street_named(second).points.has(point))
  [only] = shared else panic("{first} doesn't meet {second} in just one place")
  only
}

// Where a driver goes who has only a street map and the printed lines. The first line is followed
// from where its street meets the one that's blocked, and each is driven in a straight line.
fn follow(blocked: Str, lines: [Text]) -> List<Point> {
  var driven = List<Point>()
  for line in lines[..lines.size - 1] {
    ["Follow", name, kind, compass, "for", meters, "m"] =
      line.words().list() else panic("can't follow “{line}”")
    if driven.is_empty() { driven.push(crossing(blocked, "{name} {kind}")) }

    points = street_named("{name} {kind}").points
    expect points.has(driven[driven.size - 1])
    length = meters.to_int() else panic("“{line}” has no distance")
    expect length % 20 == 0
    for _ in 0..length / 20 {
      ahead = next_to(driven[driven.size - 1], compass)
      expect points.has(ahead)
      driven.push(ahead)
    }
  }

  expect street_named(blocked).points.has(driven[driven.size - 1])
  driven
}

// Whether a driver who turns onto the street at `back`, with `left` behind them, gets to a
// junction.
fn gets_to_a_junction(street: Street, left: Point, back: Point, barricades: [Step]) -> Bool {
  [some(start), some(end)] = [street.points.find(left), street.points.find(back)]
    else panic("a detour starts and ends on its street")
  onward = if start < end { 1 } else { -1 }
  if street.traffic == :one_way and onward < 0 { return false }

  var here = end
  while street.points.get(here + onward) is some(next) {
    step = Step { from: street.points[here], to: next }
    if barricades.has(step) or barricades.has(step.reversed()) { return false }
    if town.streets.any(it => it.name != street.name and it.points.has(next)) { return true }
    here += onward
  }

  false
}

fn check_directions(barricades: [Step]) {
  for detour in detours.find(town, barricades) {
    lines = directions(town, detour)
    driven = follow(detour.street, lines)
    expect driven == detour.route

    (start, end) = (driven[0], driven[driven.size - 1])
    if gets_to_a_junction(street_named(detour.street), start, end, barricades) {
      expect lines.last() == "Rejoin {detour.street}"
    } else {
      last_street = lines[lines.size - 2].words().list()[1..3].join(" ")
      expect lines.last() == "Detour ends on {last_street}"
    }

    // The title has the whole distance, and the way that the detour mostly goes.
    progress = [
      ("east", end.x - start.x),
      ("west", start.x - end.x),
      ("south", end.y - start.y),
      ("north", start.y - end.y),
    ]
    (compass, _) = progress.max_by(it => it.1) else panic("there are four")
    expect detour_title(detour) == "{detour.street}, {compass}bound ({20 * (driven.size - 1)} m)"
  }
}

test "following the printed directions drives the detour" (chosen: List<SpotNumber>) {
  check_directions(barricades_at(chosen))
}

test "the directions can be followed round any one or two barricades" {
  set_time_limit(120s)
  for i, first in larkfield.spots {
    for second in larkfield.spots[i..] { check_directions([first, second]) }
  }
}

test "a crew that measures out a barricade's place finds its spot" {
  for spot in larkfield.spots {
    [name, kind, meters, "m", compass, "of", cross_name, cross_kind] =
      place(town, spot).replace(",", "").words().list() else panic("can't read {place(town, spot)}")
    length = meters.to_int() else panic("{meters} isn't a distance")

    // A barricade stands 10 m past the last point that the crew reaches.
    var near = crossing("{name} {kind}", "{cross_name} {cross_kind}")
    for _ in 0..length / 20 { near = next_to(near, compass) }
    found = Step { from: near, to: next_to(near, compass) }
    expect length % 20 == 10 and (spot == found or spot == found.reversed())
  }
}
