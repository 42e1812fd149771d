import ./access
import ./helpers { east_of, middle_of_maple, mouth_of_wren_court, south_of }
import ./larkfield { town }

test "a spot is measured from the nearest junction that's in line with it" {
  expect position(town, east_of(6, 7)) == "30 m east of Birch Street"
  expect position(town, south_of(13, 6)) == "10 m north of Maple Street"
  expect position(town, south_of(17, 1)) == "110 m north of Maple Street"
}

test "no two spots are described alike" {
  described = larkfield.spots.map(spot => (town.street_of(spot).name, position(town, spot)))
  expect Set.of(described).size == described.size
}

test "a closure is described from end to end" {
  expect extent(town, closure.find(town, middle_of_maple).stretches[0])
    == "Maple Street, from 30 m west of Wren Court to 30 m east of Mill Lane"
  expect extent(town, closure.find(town, [mouth_of_wren_court]).stretches[0])
    == "Wren Court, from 10 m north of Maple Street to its dead end"
}

test "a detour is given street by street" {
  barricades = [east_of(14, 7)]
  detour = detours.find(town, barricades, access.survey(town, barricades))[1]
  expect detour_title(detour) == "Maple Street, westbound (320 m)"
  expect directions(town, detour) == [
    "Follow Orchard Avenue north for 200 m",
    "Follow Mill Lane south for 120 m",
    "Rejoin Maple Street",
  ]
}
