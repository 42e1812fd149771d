import ./helpers { april_10, april_3, wren }
import ./larkfield { town }

table Blank | text: Str {
  tab       | "\t"
  space     | " "
  no_break  | "\u{a0}"
}

// Each pair reads back the same from either kind of line.
const people: List<(Text, Text)> = [("Ada", "1 Wren"), ("Zoë de Witt", "Apt B, 11 Maple St.")]

data Layout { is_second_person: Bool, has_tab: Bool, ending: List<Blank> }

test "a list reads back as it was written, whatever blanks end its lines" (list: List<Layout>) {
  line_break = each("\n", "\r\n")
  var text = "", expected = List<Line>()
  for line in list {
    (name, address) = people[if line.is_second_person { 1 } else { 0 }]
    text.add(name + (if line.has_tab { "\t" } else { ", " }) + address)
    text.add(line.ending.map(it => it.text).join("") + line_break)
    expected.push(Line { name, address })
  }

  expect parse(text) == expected
}

test "blanks at its end don't make up for what a line lacks" (ending: List<Blank>) {
  line = each("Ada", "Ada,", ", 1 Wren", "\t1 Wren", "\tCy, 3 Wren", " \tCy\t3 Wren")
  expect parse(line + ending.map(it => it.text).join("")) fails IncompleteLine { number: 1 }
}

// The ways to write two people's names, and some addresses. Zero is for no household.
table Name | text: Str    | person: Int {
  plain    | "Zoë Bell"   | 1
  shouted  | "ZOË   BELL" | 1
  another  | "Zoe Bell"   | 2
}

table Place  | text: Str      | household: Int {
  first      | "1 Wren Court" | 1
  shortened  | "1 wren ct."   | 1
  next_door  | "2 Wren"       | 2
  half       | "11A Maple"    | 3
  other_half | "11B Maple"    | 4
  ambiguous  | "3 Maple"      | 0
  unknown    | "9 Wren"       | 0
}

data Written { name: Name, place: Place }

fn Written.line(self) -> Line { Line { name: @name.text, address: @place.text } }

fn Written.repeats(self, other: Written) -> Bool {
  @name.person == other.name.person
    and @place.household == other.place.household
    and @place.household != 0
}

type Event = paste(List<Written>, have_signed_again: Bool) | refuse | move_party | lose_date

test "a paste adds just the lines that no earlier signature has, whatever became of that" (
  events: List<Event>,
) {
  var petition = Petition(), occasion: Occasion? = april_3, expected = List<Written>()
  for event in events {
    match event {
      :paste(list, have_signed_again) => {
        add(edit petition, town, list.map(it => it.line()), occasion, have_signed_again)
        expected += list.filter(
          it => have_signed_again or not expected.any(seen => it.repeats(seen))
        )
      }
      :refuse => petition.note(wren(1), :refused)
      :move_party => occasion = april_10
      :lose_date => occasion = none
    }

    expect petition.signatures.map(it => Line { name: it.name, address: it.address })
      == expected.map(it => it.line())
  }
}
