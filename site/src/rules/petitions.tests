import ./helpers { east_of }

test "a spot holds one barricade" {
  (first, second, free) = (east_of(1, 7), east_of(2, 7), east_of(3, 7))
  var petition = Petition { barricades: [first, second] }
  petition.put_up(first)
  petition.move(first, second)
  expect petition.barricades == [first, second]
  petition.move(first, free)
  expect petition.barricades == [free, second]
}

test "correcting or striking a signature leaves the others alone" {
  var petition = Petition {}
  petition.sign("Ada", "1 Wren")
  petition.sign("Bo", "2 Wren")
  petition.strike(1)
  petition.sign("Cy", "3 Wren")
  petition.correct(2, " Bob ", "4 Wren")
  expect petition.signatures.map(it => "{it.name}, {it.address}") == ["Bob, 4 Wren", "Cy, 3 Wren"]
}
