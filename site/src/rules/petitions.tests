import ./helpers { april_10, april_3, east_of, south_of, wren }

test "a spot holds one barricade" {
  (first, second, free) = (east_of(1, 7), east_of(2, 7), east_of(3, 7))
  var petition = Petition(barricades: [first, second])
  petition.put_up(first)
  petition.move(first, second)
  expect petition.barricades == [first, second]
  petition.move(first, free)
  expect petition.barricades == [free, second]
}

test "correcting or striking a signature leaves the others alone" {
  var petition = Petition {}
  petition.sign("Ada", "1 Wren", april_3)
  petition.sign("Bo", "2 Wren", april_3)
  petition.strike(petition.signatures[0])
  petition.sign("Cy", "3 Wren", april_3)
  petition.correct(petition.signatures[0], " Bob ", "4 Wren")
  expect petition.signatures.map(it => "{it.name}, {it.address}") == ["Bob, 4 Wren", "Cy, 3 Wren"]
}

test "a signature keeps its date and hours through a correction and a save" {
  var petition = Petition()
  given: List<Occasion?> = [april_3, none, april_10]
  for i, occasion in given {
    petition.sign("Ada", "1 Wern", occasion)
    petition.correct(petition.signatures[i], "Bo", "2 Wren")
  }

  opened = json.decode<Petition>(json.encode(petition))
  expect opened.signatures.map(it => it.signed_for) == given
}

test "whatever date and hours are signed for, the petition opens again" (occasion: Occasion) {
  var petition = Petition()
  petition.sign("Ada", "1 Wren", occasion)
  expect json.try_decode<Petition>(json.encode(petition)) == petition
}

test "a barricade can't be put up or moved anywhere but on a spot" {
  maple = east_of(1, 7)
  elsewhere = each(south_of(0, 3), east_of(6, 13), east_of(50, 0), maple.reversed())
  var petition = Petition(barricades: [maple])
  petition.put_up(elsewhere)
  petition.move(maple, elsewhere)
  expect petition.barricades == [maple]
}

fn open(barricades: [Step], ids: [Int]) -> Petition? {
  signatures = ids.map(id => "\{\"id\":{id},\"name\":\"Ada\",\"address\":\"1 Wren\"}").join(",")
  spots = barricades.map(spot => json.encode(spot)).join(",")
  json.try_decode<Petition>("\{\"barricades\":[{spots}],\"signatures\":[{signatures}]}")
}

fn can_open(barricades: [Step], ids: [Int]) -> Bool { open(barricades, ids) is not none }

test "a saved petition is only opened if the page could have made it" {
  (first, second) = (east_of(1, 7), east_of(2, 7))
  expect can_open([first, second], [1, 2])
  expect not can_open([first, second, first], [1, 2])
  expect not can_open([first, first.reversed()], [1, 2])
  expect not can_open([first, south_of(0, 3)], [1, 2])
  expect not can_open([first, second], [1, 1])
  expect not can_open([first, second], [1, 2, 1])
}

test "a saved signature can't come after knocks that the petition doesn't have" {
  (knocks_before, opens) = each((-1, false), (0, true), (1, true), (2, false))
  var petition = Petition()
  petition.note(wren(1), :refused)
  petition.sign("Ada", "1 Wren", april_3)
  saved = json.encode(petition).replace(`"knocks_before":1`, "\"knocks_before\":{knocks_before}")
  expect (json.try_decode<Petition>(saved) is not none) == opens
}

test "the same note twice changes nothing, unless someone has signed in between" {
  var petition = Petition()
  petition.sign("Ada", "1 Wren", april_3)
  petition.note(wren(1), :not_home)
  once = copy petition
  petition.note(wren(1), :not_home)
  expect petition == once
  petition.sign("Bo", "1 Wren", april_3)
  petition.note(wren(1), :not_home)
  expect petition.knocks.size == 2
}

// The forms take a zero-width space for a letter, so the page may have saved one as a name.
table Piece  | text: Str  | is_space: Bool {
  space      | " "        | true
  tab        | "\t"       | true
  no_break   | "\u{a0}"   | true
  wide       | "\u{3000}" | true
  zero_width | "\u{200b}" | false
  letter     | "é"        | false
}

fn quoted(pieces: [Piece]) -> Text { json.encode(pieces.map(it => it.text).join("")) }

test "a saved signature is opened just if its name and address are more than spaces" (
  name: List<Piece>,
  address: List<Piece>,
) {
  saved = "\{\"signatures\":[\{\"id\":1,\"name\":{quoted(name)},\"address\":{quoted(address)}}]}"
  is_damaged = name.all(it => it.is_space) or address.all(it => it.is_space)
  expect (json.try_decode<Petition>(saved) is none) == is_damaged
}

test "whatever the forms accept can be saved and opened again" (name: Text, address: Text) {
  if not is_filled(name) or not is_filled(address) { return }
  var petition = Petition()
  petition.sign(name, address, april_3)
  petition.sign("Ada", "1 Wren", april_3)
  petition.correct(petition.signatures[1], address, name)
  expect json.try_decode<Petition>(json.encode(petition)) == petition
}

test "a petition that opens takes more signatures, and opens again after each" (others: List<i8>) {
  largest = Int.max_value()
  extremes: List<Int> = each([], [largest], [largest - 1], [-largest - 1, largest - 2, largest])
  ids = Set.of(others.map(id => Int(id)) + extremes).keys().sorted()
  var petition = open([], ids) else panic("the page has always opened ids that ascend")
  for _ in 0..3 {
    petition.sign("Ben", "2 Wren", april_3)
    expect json.try_decode<Petition>(json.encode(petition)) == petition
  }

  expect petition.signatures.map(it => it.name).join("") == "Ada".repeat(ids.size) + "BenBenBen"
}
