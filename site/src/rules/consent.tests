import json
import ./grid { Step, at }
import ./helpers {
  SpotNumber, april_10, april_3, barricades_at, middle_of_maple, mouth_of_wren_court, o_clock, wren,
}
import ./larkfield { town }
import ./pasting
import ./standings
import ./verdicts { Verdict }

fn wren_court_signed_by(written: [Text]) -> Petition {
  var petition = Petition(barricades: [mouth_of_wren_court])
  for address in written { petition.sign("Someone", address, april_3) }
  petition
}

test "three quarters of five households is four" {
  three = count(town, wren_court_signed_by(["1 Wren", "2 Wren", "3 Wren"]), april_3)
  expect three.required == 4 and three.missing() == 1 and not three.is_met()
  expect count(town, wren_court_signed_by(["1 Wren", "2 Wren", "3 Wren", "5 Wren"]), april_3)
    .is_met()
}

test "only the first signature from an affected household counts" {
  petition = wren_court_signed_by(["1 Wren Court", "wren ct 1", "14 Maple", "3 Maple", "9 Wren"])
  tally = count(town, petition, april_3)
  expect tally.agreed.keys() == [wren(1)]
  found =
    verdicts.explain(Evidence(town, petition, april_3), tally.affected).map(entry => entry.verdict)
  expect found == [:counts, :same_household, :not_affected, :ambiguous, :unknown]
}

test "a signature counts on its own date, for its own hours or fewer" {
  (party, verdict) = each<(Occasion?, Verdict)>(
    (april_3, :counts),
    (Occasion { ..april_3, closes: o_clock(15), reopens: o_clock(19) }, :counts),
    (Occasion { ..april_3, closes: o_clock(13) }, :another_time),
    (Occasion { ..april_3, reopens: o_clock(21) }, :another_time),
    (Occasion { ..april_3, closes: o_clock(15), reopens: o_clock(21) }, :another_time),
    (april_10, :another_time),
    (Occasion { ..april_3, rain_date: april_10.date }, :another_time),
    (none, :another_time),
  )

  var petition = wren_court_signed_by(["1 Wren"])
  petition.sign("Someone", "2 Wren", none)
  tally = count(town, petition, party)
  entries = verdicts.explain(Evidence(town, petition, party), tally.affected)
  expect entries.map(entry => entry.verdict) == [verdict, :undated]
  expect tally.agreed.size == if verdict == :counts { 1 } else { 0 }
}

test "moving a barricade changes what's required and whose signature helps" {
  var petition = wren_court_signed_by(["1 Wren", "2 Wren", "3 Wren", "4 Wren"])
  petition.move(mouth_of_wren_court, Step { from: at(9, 5), to: at(9, 4) })
  tally = count(town, petition, april_3)
  expect (tally.affected.size, tally.required, tally.agreed.size) == (3, 3, 2)
  expect tally.to_ask.keys() == [wren(5)]
}

test "a refusal takes a door off the list, but doesn't lower what's required" {
  var petition = wren_court_signed_by(["1 Wren"])
  petition.note(wren(2), :refused)
  petition.note(wren(3), :not_home)
  tally = count(town, petition, april_3)
  expect tally.to_ask.keys() == [wren(3), wren(4), wren(5)]
  expect tally.required == 4 and tally.refusals() == 1 and tally.is_within_reach()
  petition.note(wren(4), :refused)
  expect not count(town, petition, april_3).is_within_reach()
}

test "a refusal withdraws the signatures before it, and not those after it" {
  var petition = wren_court_signed_by(["1 Wren", "1 Wren", "2 Wren"])
  petition.note(wren(1), :refused)
  expect count(town, petition, april_3).agreed.keys() == [wren(2)]
  petition.sign("Someone", "1 Wren", april_3)
  tally = count(town, petition, april_3)
  expect tally.agreed.size == 2 and tally.refusals() == 0
  entries = verdicts.explain(Evidence(town, petition, april_3), tally.affected)
  expect entries.map(it => it.verdict) == [:withdrawn, :withdrawn, :counts, :counts]

  petition.note(wren(1), :refused)
  expect count(town, petition, april_3).agreed.keys() == [wren(2)]
}

test "as many signatures are said to count as households have agreed" (
  chosen: List<SpotNumber>,
  signers: List<u8>,
) {
  var petition = Petition(barricades: barricades_at(chosen))
  for i in signers {
    petition.sign("Someone", town.homes[i % town.homes.size].address.text(), april_3)
  }

  tally = count(town, petition, april_3)
  entries = verdicts.explain(Evidence(town, petition, april_3), tally.affected)
  expect entries.count(entry => entry.verdict == :counts) == tally.agreed.size
}

// The households that are said to have agreed to close the middle of Maple Street.
fn agreed_in(pasted: Str) -> List<Text> {
  var petition = Petition(barricades: middle_of_maple)
  for line in pasting.parse(pasted) { petition.sign(line.name, line.address, april_3) }
  count(town, petition, april_3).agreed.keys().map(address => address.text())
}

test "a “No” beside a pasted address isn't consent" {
  expect agreed_in("Ada\t1 Wren Court\tNo\nBen\tNo\t2 Wren Court\nCy\tNo. 3 Wren Court")
    == ["3 Wren Court"]
}

test "a flat's number isn't taken for a house's" {
  expect agreed_in("Ada, Flat 14, Maple Street\nBen, Flat 11B, Maple Street")
    == ["11B Maple Street"]
}

test "a couple's initials don't make them both halves of a duplex" {
  expect agreed_in("Duarte, A., 11 Maple St\nDuarte, B., 11 Maple St").is_empty()
}

// What can happen, mostly at the first three homes on Wren Court.
type Door = Int where 1 <= it <= 3
type Time = unset | afternoon | fewer_hours | later_hours | next_week | rain_date | other_rain_date

type Deed =
  | sign(Door)
  | sign_illegibly
  | refuse(Door)
  | be_out(Door)
  | ask_again(Door)
  | correct(u8, Door)
  | strike(u8)
  | date_them
  | set_time(Time)

table occasion_at(time: Time) -> Occasion? {
  :unset           => none
  :afternoon       => april_3
  :fewer_hours     => Occasion { ..april_3, closes: o_clock(15) }
  :later_hours     => Occasion { ..april_3, closes: o_clock(15), reopens: o_clock(21) }
  :next_week       => april_10
  :rain_date       => Occasion { ..april_3, rain_date: april_10.date }
  :other_rain_date => Occasion { ..april_3, rain_date: april_10.date.plus_days(1) }
}

table covers(signed: Time, party: Time) -> Bool {
  :afternoon       | :afternoon or :fewer_hours               => true
  :fewer_hours     | :fewer_hours                             => true
  :later_hours     | :later_hours or :fewer_hours             => true
  :next_week       | :next_week                               => true
  :rain_date       | :rain_date or :afternoon or :fewer_hours => true
  :other_rain_date | :other_rain_date or :afternoon or :fewer_hours => true
  _                | _                                        => false
}

// The model is a diary of all that happened, in order. A door of 0 is an address that can't be
// read.
type Kind = signed | refused | out | asked_again
data Event { kind: Kind, door: Int, time: Time = :unset }

fn modeled_result(diary: [Event], at: Int, party: Time) -> Text {
  event = diary[at]
  if event.door == 0 { return "No such address" }
  if diary[at..].has(Event { kind: :refused, door: event.door }) { return "Withdrawn" }
  if event.time == :unset { return "No date given" }
  if covers(event.time, party) { "Good" } else { "Signed for another time" }
}

fn modeled_standing(diary: [Event], door: Int, party: Time) -> Text {
  var latest = "Not asked yet"
  for at, event in diary {
    if event.door != door { continue }
    match event.kind {
      :signed if modeled_result(diary, at, party) == "Good" => return "Agreed"
      :signed => latest = "Needs to sign again"
      :refused => latest = "Said no"
      :out => latest = "Nobody was home"
      :asked_again => if latest != "Needs to sign again" { latest = "Not asked yet" }
    }
  }

  latest
}

fn signed_at(diary: [Event]) -> List<Int> {
  List.filled_by(diary.size, at => at).filter(at => diary[at].kind == :signed)
}

fn expect_to_match(petition: Petition, diary: [Event], party: Time) {
  occasion = occasion_at(party)
  tally = count(town, petition, occasion)
  for door in 1..=3 {
    standing = modeled_standing(diary, door, party)
    expect standings.of(tally, petition.visits, wren(door)).label == standing
    expect tally.to_ask.has(wren(door)) == (standing != "Agreed" and standing != "Said no")
  }

  var counted = Set<Int>(), results = List<Text>()
  for at in signed_at(diary) {
    found = modeled_result(diary, at, party)
    results.push(
      if found != "Good" {
        found
      } else if counted.add(diary[at].door) {
        "Counts"
      } else {
        "Same household"
      }
    )
  }

  entries = verdicts.explain(Evidence(town, petition, occasion), tally.affected)
  expect entries.map(it => Text(it.verdict.label)) == results and tally.agreed.size == counted.size
}

test "results and answers match a diary of what happened, and outlast a save" (deeds: List<Deed>) {
  set_time_limit(120s)
  var petition = Petition(barricades: [mouth_of_wren_court])
  var diary = List<Event>(), party = Time.afternoon
  for deed in deeds {
    signed = signed_at(diary)
    match deed {
      :sign(door) => {
        petition.sign("Someone", "{door} Wren", occasion_at(party))
        diary.push(Event { kind: :signed, door, time: party })
      }
      :sign_illegibly => {
        petition.sign("Someone", "1 Wern", occasion_at(party))
        diary.push(Event { kind: :signed, door: 0, time: party })
      }
      :refuse(door) => {
        petition.note(wren(door), :refused)
        diary.push(Event { kind: :refused, door })
      }
      :be_out(door) => {
        petition.note(wren(door), :not_home)
        diary.push(Event { kind: :out, door })
      }
      :ask_again(door) => {
        petition.note(wren(door), none)
        diary.push(Event { kind: :asked_again, door })
      }
      :correct(i, door) if signed.size > 0 => {
        petition.correct(petition.signatures[i % signed.size], "Someone", "{door} Wren")
        diary[signed[i % signed.size]].door = door
      }
      :strike(i) if signed.size > 0 => {
        petition.strike(petition.signatures[i % signed.size])
        _ = diary.remove(signed[i % signed.size])
      }
      :date_them if occasion_at(party) is some(occasion) => {
        petition.date_undated(occasion)
        for at in signed {
          if diary[at].time == :unset { diary[at].time = party }
        }
      }
      :set_time(time) => party = time
      else => {}
    }

    expect_to_match(petition, diary, party)
  }

  opened = json.decode<Petition>(json.encode(petition))
  for time in Time.all { expect_to_match(opened, diary, time) }
}
