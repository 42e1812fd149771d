import ./helpers { east_of, south_of }

test "a spot holds one barricade" {
  (first, second, free) = (east_of(1, 7), east_of(2, 7), east_of(3, 7))
  var petition = Petition(barricades: [first, second])
  petition.put_up(first)
  petition.move(first, second)
  expect petition.barricades == [first, second]
  petition.move(first, free)
  expect petition.barricades == [free, second]
}

test "correcting or striking a signature leaves the others alone" {
  var petition = Petition {}
  petition.sign("Ada", "1 Wren")
  petition.sign("Bo", "2 Wren")
  petition.strike(petition.signatures[0])
  petition.sign("Cy", "3 Wren")
  petition.correct(petition.signatures[0], " Bob ", "4 Wren")
  expect petition.signatures.map(it => "{it.name}, {it.address}") == ["Bob, 4 Wren", "Cy, 3 Wren"]
}

test "a barricade can't be put up or moved anywhere but on a spot" {
  maple = east_of(1, 7)
  elsewhere = each(south_of(0, 3), east_of(6, 13), east_of(50, 0), maple.reversed())
  var petition = Petition(barricades: [maple])
  petition.put_up(elsewhere)
  petition.move(maple, elsewhere)
  expect petition.barricades == [maple]
}

fn can_open(barricades: [Step], ids: [Int]) -> Bool {
  signatures = ids.map(id => "\{\"id\":{id},\"name\":\"Ada\",\"address\":\"1 Wren\"}").join(",")
  spots = barricades.map(spot => json.encode(spot)).join(",")
  json.try_decode<Petition>("\{\"barricades\":[{spots}],\"signatures\":[{signatures}]}") is not none
}

test "a saved petition is only opened if the page could have made it" {
  (first, second) = (east_of(1, 7), east_of(2, 7))
  expect can_open([first, second], [1, 2])
  expect not can_open([first, second, first], [1, 2])
  expect not can_open([first, first.reversed()], [1, 2])
  expect not can_open([first, south_of(0, 3)], [1, 2])
  expect not can_open([first, second], [1, 1])
}
