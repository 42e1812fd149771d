test "every house in the picture has a household, and a duplex has two" {
  houses = "^>v<".bytes.sum(mark => points_marked(mark).size)
  duplexes = "NESW".bytes.sum(mark => points_marked(mark).size)
  expect town.homes.size == houses + 2 * duplexes
}

test "no two households share an address" {
  expect Set.of(town.homes.map(home => home.address)).size == town.homes.size
}

test "the picture's roads are where the streets are" {
  pictured = Set.of("|-+".bytes.flat_map(points_marked))
  expect pictured.same_as(Set.of(town.streets.flat_map(street => street.points)))
}

test "each step belongs to the street that it came from" {
  for street in town.streets {
    expect street.steps().all(step => town.street_of(step).name == street.name)
  }
}

test "a court is numbered up both sides and round its end" {
  court = town.homes.filter(home => home.address.street == "Wren Court")
  expect court.map(home => home.address.number) == [1, 2, 3, 4, 5]
  expect court.map(home => home.lot) == [at(8, 5), at(10, 5), at(8, 4), at(10, 4), at(9, 3)]
}

test "no barricade can stand on a main road" {
  expect spots.size == 17 + 3 + 6 + 6 + 4 + 12 + 5 + 29
  expect spots.all(spot => town.street_of(spot).traffic != :main_road)
}
