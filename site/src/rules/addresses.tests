import ./larkfield { town }

fn matched(written: Str) -> Text? { household(town, written)?.text() }

test "every address matches its own household" {
  for home in town.homes { expect household(town, home.address.text()) == home.address }
}

test "the usual ways of writing an address all match" {
  written = each(
    "14 Maple St.",
    "14 maple",
    " MAPLE STREET 14 ",
    "No. 14, Maple St, Larkfield",
    "14\u{a0}Maple",
  )
  expect matched(written) == "14 Maple Street"
}

test "a unit can be written in several ways" {
  written = each("11b Maple St", "11-B Maple", "Apt B, 11 Maple Street", "11 Maple St #B")
  expect matched(written) == "11B Maple Street"
}

test "an address that fits two households matches neither" {
  expect candidates(town, "3 Maple").map(it => it.text()) == ["3 Maple Street", "3 Maple Court"]
  expect candidates(town, "11 Maple St").map(it => it.door()) == ["11A", "11B"]
  expect matched("3 Maple") is none and matched("11 Maple St") is none
}

test "a near miss matches nothing" {
  written = each(
    "",
    "14",
    "Wren Court",
    "6 Wren Court",
    "1 Wren Street",
    "14 Maple Court",
    "14A Maple St",
    "12-14 Maple St",
    "14 Mapel St",
    "99999999999999999999 Wren Ct",
  )
  expect candidates(town, written).is_empty()
}

// The last word of a street's name, and the ways to write it.
table Kind | spellings: Str {
  street   | "Street St Str"
  court    | "Court Ct Crt"
  lane     | "Lane Ln"
  row      | "Row"
  avenue   | "Avenue Av Ave"
  road     | "Road Rd"
}

const first_words: List<Text> = [
  "Maple", "Wren", "Mill", "Tanner", "Birch", "Chapel", "Orchard", "Station", "Harbor",
]

// Works from the parts that an address was built from, and so reads no text.
fn meant_by(number: Int, unit: Str, first_word: Str, kind: Kind?) -> Address? {
  kinds = Kind.all.filter(it => kind is none or kind == it)
  streets = kinds.map(it => "{first_word} {it.spellings.cut(' ').0}")
  [only] = town.homes.filter(home => {
    home.address.number == number
      and streets.has(home.address.street)
      and (unit == "" or unit == home.address.unit)
  }) else return none

  only.address
}

test "every mix of number, unit, name and kind of street matches its own household or none" {
  first_word = each(first_words)
  for number in 0..=36 {
    for unit in ["", "A", "B", "C"] {
      start = "{number}{unit} {first_word}"
      expect household(town, start) == meant_by(number, unit, first_word, none)
      for kind in Kind.all {
        expected = meant_by(number, unit, first_word, kind)
        for word in kind.spellings.words() { expect household(town, "{start} {word}") == expected }
      }
    }
  }
}

type Layout = number_first | number_last | unit_first | unit_last | with_town
type Case = as_printed | lower | upper

table Gap  | text: Str | ends_a_phrase: Bool {
  space    | " "       | false
  spaces   | "   "     | false
  comma    | ", "      | true
  period   | "."       | false
  dash     | "-"       | true
  hash     | " #"      | false
  brackets | ") ("     | true
  tab      | "\t"      | true
  no_break | "\u{a0}"  | false
}

table UnitWord | text: Str {
  nothing      | ""
  apt          | "Apt"
  apartment    | "Apartment"
  flat         | "Flat"
  unit         | "Unit"
}

data Handwriting { layout: Layout, case: Case, gap: Gap, unit_word: UnitWord }

fn write(address: Address, hand: Handwriting) -> Text {
  (number, street) = ("{address.number}", address.street)
  unit = if address.unit == "" { "" } else { "{hand.unit_word.text} {address.unit}" }

  // A "No" that stands apart could be an answer, and a letter at the start could be an initial.
  number_word = if hand.gap.ends_a_phrase { "" } else { "No" }
  leading_unit = if unit != "" and hand.unit_word == :nothing { "Apt{unit}" } else { unit }
  plain = match hand.layout {
    :number_first => "{address.door()} {street}"
    :number_last => "{street} {address.door()}"
    :unit_first => "{leading_unit} {number} {street}"
    :unit_last => "{number} {street} {unit}"
    :with_town => "{number_word} {address.door()} {street} Larkfield"
  }

  text = plain.replace(" ", hand.gap.text)
  match hand.case {
    :as_printed => text
    :lower => text.lower_ascii()
    :upper => text.upper_ascii()
  }
}

test "every household is found, however its address is laid out" (hand: Handwriting) {
  for home in town.homes {
    expect household(town, write(home.address, hand)) == home.address
  }
}

test "two addresses on one line match nobody" (hand: Handwriting, first: u8, second: u8) {
  both = [first, second].map(i => write(town.homes[i % town.homes.size].address, hand))
  expect household(town, both.join(" ")) is none
}

test "a word that isn't understood is never skipped" {
  extra = each("not", "opposite", "behind", "North", "Elm", "Springfield", "C")
  for home in town.homes {
    expect household(town, "{extra} {home.address.text()}") is none
    expect household(town, "{home.address.text()} {extra}") is none
  }
}

// What a list may have beside an address: an answer, an initial or half of another address.
const asides: List<Text> = [
  "No", "no.", "Yes", "A", "B.", "Apt", "Apartment", "Flat", "Unit", "St", "Ct", "Ln", "Maple", "2",
]

test "nothing that's set beside a house's address is skipped, even if addresses use it" (
  hand: Handwriting,
  choice: u8,
) {
  houses = town.homes.filter(home => home.address.unit == "")
  written = write(houses[choice % houses.size].address, hand)
  for aside in asides {
    for (before, after) in [(", ", ", "), ("\t", "\t"), (" - ", " - "), (") ", " (")] {
      expect household(town, "{aside}{before}{written}") is none
      expect household(town, "{written}{after}{aside}") is none
    }
  }
}

test "nothing that's put before a duplex's address picks a half, unless it names the unit" (
  gap: Gap,
) {
  for home in town.homes.filter(home => home.address.unit != "") {
    building = "{home.address.number} {home.address.street}"
    for aside in asides {
      expect household(town, "{aside}{gap.text}{building}") is none
    }

    expect household(town, "Apt {home.address.unit}{gap.text}{building}") == home.address
  }
}

test "a half-typed address is completed" {
  expect completions(town, "3 ma") == ["3 Maple Street", "3 Maple Court"]
  expect completions(town, "3 maple ct") == ["3 Maple Court"]
  expect completions(town, "Flat 14, Maple") == ["14 Maple Street"]
  expect completions(town, " ").is_empty()
}
