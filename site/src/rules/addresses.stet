// Matches an address, as someone wrote it on a petition, to a household. It forgives the ways that
// people shorten an address, but never guesses between two households.
import text_search
import ./geography { Address, Town }

// The parts of a written address. The unit is empty if none was given.
data Parts { number: Int, unit: Text, street: Text }

// What was written fits this household, and no other.
pub spec fn is_meant(town: Town, written: Str, address: Address) -> Bool {
  opaque
  fits(written, address)
    and homes_that_fit(town, written) == 1
    and any home in town.homes { home.address == address }
}

pub spec fn homes_that_fit(town: Town, written: Str) -> Int {
  town.homes.count(home => fits(written, home.address))
}

// It has the house's number, no unit but its own, and its street's name with or without the last
// word.
spec fn fits(written: Str, address: Address) -> Bool {
  name = address.street.lower_ascii()
  parts_of(written) is some(parts)
    and parts.number == address.number
    and (parts.unit == "" or parts.unit == address.unit)
    and (parts.street == name or parts.street == name.cut_last(' ').0)
}

// Returns the household, if the address fits exactly one.
pub fn household(town: Town, written: Str) -> Address? {
  claim every address: Address { (result == address) == is_meant(town, written, address) }

  // No signature is credited to the house next door, or to one of two that it might be from.
  claim if result is some(address) { has_only_number(words_of(written), address.number) }
  claim every home in town.homes {
    if result is some(address) and fits(written, home.address) { home.address == address }
  }

  [only] = candidates(town, written) else return none
  only
}

// Every household that the address could mean.
pub fn candidates(town: Town, written: Str) -> List<Address> {
  claim result.size == homes_that_fit(town, written)
  claim every address: Address {
    result.has(address)
      == (fits(written, address) and any home in town.homes { home.address == address })
  }

  parts = parts_of(written) else return []
  town.homes.map(home => home.address).filter(address => {
    address.number == parts.number
      and (parts.unit.is_empty() or parts.unit == address.unit)
      and is_named(address.street, parts.street)
  })
}

// Single letters are the unit, and the longer words are the street.
fn parts_of(written: Str) -> Parts? {
  claim if result is some(parts) { has_only_number(words_of(written), parts.number) }

  words = words_of(written)
  [number] = words.filter_map(word => word.to_int()) else return none

  // A letter at the very start could be the signer's initial, as in "Duarte, A., 11 Maple St".
  if words[0].size == 1 and words[0].to_int() is none { return none }

  letters = words.filter(word => word.to_int() is none)
  unit = letters.filter(word => word.size == 1).join("").upper_ascii()

  // With no letter, as in "Flat 14, Maple Street", the number would be a flat's and not a house's.
  if unit.is_empty() and letters.any(word => is_unit_label(word)) { return none }

  street = letters.filter(word => word.size > 1 and not is_unit_label(word))
  Parts { number, unit, street: street.map(word => spelled_out(word)).join(" ") }
}

spec fn has_only_number(words: [Text], number: Int) -> Bool {
  (any word in words { word.to_int() == number })
    and every word in words { word.to_int() is none or word.to_int() == number }
}

// The addresses to offer while someone is typing one.
pub fn completions(town: Town, typed: Str) -> List<Text> {
  beginnings = words_of(typed).filter(word => not is_unit_label(word))
  if beginnings.is_empty() { return [] }

  town.homes.map(home => home.address.text()).filter(address => {
    words = words_of(address)
    beginnings.all(it => words.any(word => word.starts_with(it) or word == spelled_out(it)))
  })
}

// "Maple" will do for "Maple Street".
fn is_named(street: Str, written: Str) -> Bool {
  name = street.lower_ascii()
  written == name or written == name.cut_last(' ').0
}

fn spelled_out(word: Str) -> Text {
  match word {
    "st" | "str" => "street"
    "av" | "ave" => "avenue"
    "ct" | "crt" => "court"
    "ln" => "lane"
    "rd" => "road"
    else => word
  }
}

// Leaves out the town's name, and a "No." that leads straight into a number. Any other "no" may be
// the household's answer, so it stays, and the address fits nobody.
fn words_of(written: Str) -> List<Text> {
  var kept = List<Text>()
  for phrase in spaced_out(written).split(',') {
    words = phrase.words().list()
    for i, word in words {
      is_number_label = word == "no" and words.get(i + 1)?.to_int() is not none
      if not is_number_label and word != "larkfield" { kept.push(word) }
    }
  }

  kept
}

// Puts commas between phrases, and spaces between words. "11B" is two words.
fn spaced_out(written: Str) -> Text {
  var spaced = "", was_digit = false
  for character in text_search.fold(written).chars {
    if character.is_digit() != was_digit { spaced.push(' ') }
    was_digit = character.is_digit()
    spaced.push_char(match character {
      '\t' | '-' | '(' | ')' => ','
      '.' | '#' | '\u{a0}' => ' '
      else => character
    })
  }

  spaced
}

fn is_unit_label(word: Str) -> Bool { word is "apt" | "apartment" | "flat" | "unit" }
