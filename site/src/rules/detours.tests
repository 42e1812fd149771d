import ./grid { at, through }
import ./helpers {
  SpotNumber, barricades_at, east_of, middle_of_maple, mouth_of_wren_court, south_of,
}
import ./larkfield { town }

fn routes_round(barricades: [Step]) -> List<Route> {
  find(town, barricades, access.survey(town, barricades)).map(detour => detour.route)
}

test "a closed through street has a detour each way" {
  eastward = through([at(5, 7), at(5, 1), at(17, 1), at(17, 7)])
  found = routes_round(middle_of_maple + [south_of(17, 12)])
  expect found[..2] == [eastward, eastward.reversed()]
}

test "a detour uses a one-way street in one direction only, and never turns back" {
  expect routes_round([east_of(14, 7)]) == [
    through([at(10, 7), at(10, 13), at(17, 13), at(17, 7)]),
    through([at(17, 7), at(17, 1), at(13, 1), at(13, 7)]),
  ]
}

test "a one-way street has one detour, and a dead end has none" {
  expect routes_round([south_of(13, 3)]).size == 1
  expect routes_round([mouth_of_wren_court]).is_empty()
}

test "in Larkfield, every interrupted trip has a way round" (chosen: List<SpotNumber>) {
  barricades = barricades_at(chosen)
  found = access.survey(town, barricades)
  for street in town.streets {
    for (from, to) in broken_trips(town, street, barricades, found) {
      expect shortest_route(town, barricades, from, to) is some(route)
        and turning_points(street, route) is not none
    }
  }
}

test "the top of a one-way street that leads to a barricade is a trap" {
  found = access.survey(town, middle_of_maple)
  expect trap_entrances(town, middle_of_maple, found) == [south_of(13, 1)]
}
