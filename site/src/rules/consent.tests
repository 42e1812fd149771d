import ./grid { Step, at }
import ./helpers {
  SpotNumber, april_10, april_3, barricades_at, middle_of_maple, mouth_of_wren_court, o_clock, wren,
}
import ./larkfield { town }
import ./sheet

fn wren_court_signed_by(written: [Text]) -> Petition {
  var petition = Petition(barricades: [mouth_of_wren_court])
  for address in written { petition.sign("Someone", address, april_3) }
  petition
}

test "three quarters of five households is four" {
  three = count(town, wren_court_signed_by(["1 Wren", "2 Wren", "3 Wren"]), april_3)
  expect three.required == 4 and three.missing() == 1 and not three.is_met()
  expect count(town, wren_court_signed_by(["1 Wren", "2 Wren", "3 Wren", "5 Wren"]), april_3)
    .is_met()
}

test "only the first signature from an affected household counts" {
  petition = wren_court_signed_by(["1 Wren Court", "wren ct 1", "14 Maple", "3 Maple", "9 Wren"])
  tally = count(town, petition, april_3)
  expect tally.agreed.keys() == [wren(1)]
  verdicts = explain(town, petition.signatures, petition.knocks, april_3, tally.affected)
    .map(entry => entry.verdict)
  expect verdicts == [:counts, :same_household, :not_affected, :ambiguous, :unknown]
}

test "a signature counts on its own date, for its own hours or fewer" {
  (party, verdict) = each<(Occasion?, Verdict)>(
    (april_3, :counts),
    (Occasion { ..april_3, closes: o_clock(15), reopens: o_clock(19) }, :counts),
    (Occasion { ..april_3, closes: o_clock(13) }, :another_time),
    (Occasion { ..april_3, reopens: o_clock(21) }, :another_time),
    (Occasion { ..april_3, closes: o_clock(15), reopens: o_clock(21) }, :another_time),
    (april_10, :another_time),
    (none, :another_time),
  )

  var petition = wren_court_signed_by(["1 Wren"])
  petition.sign("Someone", "2 Wren", none)
  tally = count(town, petition, party)
  entries = explain(town, petition.signatures, petition.knocks, party, tally.affected)
  expect entries.map(entry => entry.verdict) == [verdict, :undated]
  expect tally.agreed.size == if verdict == :counts { 1 } else { 0 }
}

test "moving a barricade changes what's required and whose signature helps" {
  var petition = wren_court_signed_by(["1 Wren", "2 Wren", "3 Wren", "4 Wren"])
  petition.move(mouth_of_wren_court, Step { from: at(9, 5), to: at(9, 4) })
  tally = count(town, petition, april_3)
  expect (tally.affected.size, tally.required, tally.agreed.size) == (3, 3, 2)
  expect tally.to_ask.keys() == [wren(5)]
}

test "a refusal takes a door off the list, but doesn't lower what's required" {
  var petition = wren_court_signed_by(["1 Wren"])
  petition.note(wren(2), :refused)
  petition.note(wren(3), :not_home)
  tally = count(town, petition, april_3)
  expect tally.to_ask.keys() == [wren(3), wren(4), wren(5)]
  expect tally.required == 4 and tally.refusals() == 1 and tally.is_within_reach()
  petition.note(wren(4), :refused)
  expect not count(town, petition, april_3).is_within_reach()
}

test "a refusal withdraws the signatures before it, and not those after it" {
  var petition = wren_court_signed_by(["1 Wren", "1 Wren", "2 Wren"])
  petition.note(wren(1), :refused)
  expect count(town, petition, april_3).agreed.keys() == [wren(2)]
  petition.sign("Someone", "1 Wren", april_3)
  tally = count(town, petition, april_3)
  expect tally.agreed.size == 2 and tally.refusals() == 0
  entries = explain(town, petition.signatures, petition.knocks, april_3, tally.affected)
  expect entries.map(it => it.verdict) == [:withdrawn, :withdrawn, :counts, :counts]

  petition.note(wren(1), :refused)
  expect count(town, petition, april_3).agreed.keys() == [wren(2)]
}

test "as many signatures are said to count as households have agreed" (
  chosen: List<SpotNumber>,
  signers: List<u8>,
) {
  var petition = Petition(barricades: barricades_at(chosen))
  for i in signers {
    petition.sign("Someone", town.homes[i % town.homes.size].address.text(), april_3)
  }

  tally = count(town, petition, april_3)
  entries = explain(town, petition.signatures, petition.knocks, april_3, tally.affected)
  expect entries.count(entry => entry.verdict == :counts) == tally.agreed.size
}

// The households that are said to have agreed to close the middle of Maple Street.
fn agreed_in(pasted: Str) -> List<Text> {
  var petition = Petition(barricades: middle_of_maple)
  for line in sheet.parse(pasted) { petition.sign(line.name, line.address, april_3) }
  count(town, petition, april_3).agreed.keys().map(address => address.text())
}

test "a “No” beside a pasted address isn't consent" {
  expect agreed_in("Ada\t1 Wren Court\tNo\nBen\tNo\t2 Wren Court\nCy\tNo. 3 Wren Court")
    == ["3 Wren Court"]
}

test "a flat's number isn't taken for a house's" {
  expect agreed_in("Ada, Flat 14, Maple Street\nBen, Flat 11B, Maple Street")
    == ["11B Maple Street"]
}

test "a couple's initials don't make them both halves of a duplex" {
  expect agreed_in("Duarte, A., 11 Maple St\nDuarte, B., 11 Maple St").is_empty()
}
