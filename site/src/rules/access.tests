import graph
import ./helpers {
  SpotNumber, barricades_at, east_of, middle_of_maple, mouth_of_wren_court, south_of,
}
import ./larkfield

// The affected doors in Larkfield, with a line for each street.
fn doors(barricades: [Step]) -> List<Text> {
  var lines = Map<Text, Text>()
  for address in affected(larkfield.town, barricades) {
    lines.get_or_insert(address.street, "{address.street}:").add(" {address.door()}")
  }

  lines.values()
}

test "with no barricades, every home has its way in and out" { expect doors([]).is_empty() }

test "one barricade on a through street affects nobody" { expect doors([east_of(7, 7)]).is_empty() }

test "homes between two barricades keep their access if one-way streets lead in and out" {
  expect doors([east_of(7, 7), east_of(14, 7)]).is_empty()
}

test "one barricade closes a dead end" {
  expect doors([mouth_of_wren_court]) == ["Wren Court: 1 2 3 4 5"]
}

test "a barricade on a one-way street traps the homes before it and shuts out those after" {
  access = survey(larkfield.town, [south_of(13, 3)])
  (before, after) = (grid.at(13, 3), grid.at(13, 4))
  expect access.ways_in.has(before) and not access.ways_out.has(before)
  expect access.ways_out.has(after) and not access.ways_in.has(after)
  expect doors([south_of(13, 3)]) == ["Mill Lane: 1 2 3 4 5 6"]
}

test "a closure reaches side streets, one-way streets and the side streets of those" {
  expect doors(middle_of_maple) == [
    "Maple Street: 11A 11B 12 13 14 15 16 17 18A 18B 19 20",
    "Wren Court: 1 2 3 4 5",
    "Mill Lane: 1 2 3 4 5 6",
    "Tanner Row: 1 2 3 4 6",
    "Maple Court: 1 2 3 4 5 6 7",
  ]
}

test "the graph library finds the same ways in and out" (chosen: List<SpotNumber>) {
  (town, barricades) = (larkfield.town, barricades_at(chosen))
  lanes = open_lanes(town, barricades)
  access = survey(town, barricades)
  expect access.ways_in.same_as(reachable(lanes))
  expect access.ways_out.same_as(reachable(lanes.map(lane => lane.reversed())))
}

fn reachable(lanes: [Step]) -> Set<Point> {
  graph.reachable(
    larkfield.town.gateways,
    point => lanes.filter(lane => lane.from == point).map(lane => lane.to),
  )
}
