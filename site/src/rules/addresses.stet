// Matches an address, as someone wrote it on a petition, to a household. It forgives the ways that
// people shorten an address, but never guesses between two households.
import text_search
import ./geography { Address, Town }

// Returns the household, if the address fits exactly one.
pub fn household(town: Town, written: Str) -> Address? {
  [only] = candidates(town, written) else return none
  only
}

// Every household that the address could mean.
pub fn candidates(town: Town, written: Str) -> List<Address> {
  words = words_of(written)
  [number] = words.filter_map(word => word.to_int()) else return []
  letters = words.filter(word => word.to_int() is none)
  unit = letters.filter(word => word.size == 1).join("").upper_ascii()
  street = letters.filter(word => word.size > 1).map(word => spelled_out(word)).join(" ")

  town.homes.map(home => home.address).filter(address => {
    address.number == number
      and (unit.is_empty() or unit == address.unit)
      and is_named(address.street, street)
  })
}

// The addresses to offer while someone is typing one.
pub fn completions(town: Town, typed: Str) -> List<Text> {
  beginnings = words_of(typed)
  if beginnings.is_empty() { return [] }

  town.homes.map(home => home.address.text()).filter(address => {
    words = words_of(address)
    beginnings.all(it => words.any(word => word.starts_with(it) or word == spelled_out(it)))
  })
}

// "Maple" will do for "Maple Street".
fn is_named(street: Str, written: Str) -> Bool {
  name = street.lower_ascii()
  written == name or written == name.cut_last(' ').0
}

fn spelled_out(word: Str) -> Text {
  match word {
    "st" | "str" => "street"
    "av" | "ave" => "avenue"
    "ct" | "crt" => "court"
    "ln" => "lane"
    "rd" => "road"
    else => word
  }
}

// Splits at punctuation and where digits meet letters, so "Apt. 11B" gives "11" and "b".
fn words_of(written: Str) -> List<Text> {
  var spaced = "", was_digit = false
  for character in text_search.fold(written).chars {
    if character.is_digit() != was_digit { spaced.push(' ') }
    was_digit = character.is_digit()
    spaced.push_char(if is_separator(character) { ' ' } else { character })
  }

  spaced.words().list().filter_map(word => if is_filler(word) { none } else { Text(word) })
}

fn is_separator(character: Char) -> Bool {
  character is ',' | '.' | '#' | '-' | '(' | ')' | '\u{a0}'
}

fn is_filler(word: Str) -> Bool {
  word is "no" | "apt" | "apartment" | "flat" | "unit" | "larkfield"
}
