// Reads a list that was pasted from a message or a spreadsheet, and adds it to the petition.
import unicode
import ./addresses
import ./consent
import ./geography { Address, Town }
import ./names { compared_name }
import ./parties { Occasion, is_filled }
import ./petitions { Petition, Signature }

pub data Line { name: Text, address: Text }
pub data IncompleteLine { number: Int }

// Each line has a name, and then an address after a tab or a comma.
pub fn parse(text: Str) -> List<Line> {
  var lines = List<Line>()
  for index, padded in text.lines() {
    // A tab at the end is only an empty column, but one at the start is where the name should be.
    (line, _) = unicode.split_suffix_where(padded, character => character.is_space())
    if not is_filled(line) { continue }
    (before, after) = line.cut(if line.has('\t') { '\t' } else { ',' })
    (name, address) = (unicode.trim(before), unicode.trim(after else ""))
    if name.is_empty() or address.is_empty() { fail IncompleteLine { number: index + 1 } }
    lines.push(Line { name, address })
  }

  lines
}

expect parse("Ada, Apt B, 11 Maple\r\n\n") == [Line { name: "Ada", address: "Apt B, 11 Maple" }]
expect parse("Okafor, Ada\t1 Wren") == [Line { name: "Okafor, Ada", address: "1 Wren" }]
expect parse("Ada, 1 Wren\n\nBen") fails IncompleteLine { number: 3 }
expect parse(", 1 Wren") fails IncompleteLine { number: 1 }

// One of the signatures has this line's name and household, whatever its result.
spec fn is_repeat(town: Town, line: Line, signatures: [Signature]) -> Bool {
  any home: Address {
    addresses.is_meant(town, line.address.trim(), home)
      and has_signed_as(town, signatures, compared_name(line.name.trim()), home)
  }
}

spec fn has_signed_as(town: Town, signatures: [Signature], name: Str, home: Address) -> Bool {
  any it in signatures {
    compared_name(it.name) == name and addresses.is_meant(town, it.address, home)
  }
}

// A new signature outranks every refusal, and is for the party as it stands, so one that was
// entered before mustn't be taken for new.
pub fn add(
  edit petition: Petition,
  town: Town,
  lines: [Line],
  occasion: Occasion?,
  have_signed_again: Bool,
) {
  spec earlier = old petition.signatures
  spec wanted = lines.filter(it => have_signed_again or not is_repeat(town, it, earlier))
  claim petition.signatures.size == earlier.size + wanted.size
  claim every i, signature in earlier { petition.signatures[i] == signature }
  claim every i, line in wanted {
    is_signed(line, occasion, petition.signatures[earlier.size + i])
  }

  claim petition.barricades == old petition.barricades
    and petition.visits == old petition.visits
    and petition.knocks == old petition.knocks

  known = signed_names(town, petition.signatures)
  for at, line in lines {
    spec so_far = lines[..at].filter(it => have_signed_again or not is_repeat(town, it, earlier))

    invariant petition.signatures.size == earlier.size + so_far.size
    invariant every i, signature in earlier { petition.signatures[i] == signature }
    invariant every i, it in so_far {
      is_signed(it, occasion, petition.signatures[earlier.size + i])
    }

    if not have_signed_again and is_among(known, town, line) { continue }

    // allow(slow-guard): it only looks at this line's name and address.
    petition.sign(line.name, line.address, occasion)
  }
}

// Each name, as it's compared, with each household that it has signed for.
fn signed_names(town: Town, signatures: [Signature]) -> Set<(Text, Address)> {
  claim every name: Text {
    every home: Address {
      result.has((name, home)) == has_signed_as(town, signatures, name, home)
    }
  }

  var found = Set<(Text, Address)>()
  for signature in signatures {
    home = addresses.household(town, signature.address) else continue
    found.add((compared_name(signature.name), home))
  }

  found
}

fn is_among(known: Set<(Text, Address)>, town: Town, line: Line) -> Bool {
  claim result == any home: Address {
    addresses.is_meant(town, line.address.trim(), home)
      and known.has((compared_name(line.name.trim()), home))
  }

  home = addresses.household(town, line.address.trim()) else return false
  known.has((compared_name(line.name.trim()), home))
}

spec fn is_signed(line: Line, occasion: Occasion?, signature: Signature) -> Bool {
  signature.name == line.name.trim()
    and signature.address == line.address.trim()
    and signature.signed_for == occasion
}

// Whatever a household has said since, and whenever the party is, lines that repeat its signatures
// don't change whether it has agreed.
pub proof fn repeats_change_no_consent(
  town: Town,
  before: Petition,
  after: Petition,
  lines: [Line],
  occasion: Occasion?,
  address: Address,
) {
  require with_list(before, town, lines, occasion) == some(after)
  require every line in lines {
    if addresses.is_meant(town, line.address.trim(), address) {
      is_repeat(town, line, before.signatures)
    }
  }

  claim every party: Occasion? {
    consent.count(town, after, party).agreed.has(address)
      == consent.count(town, before, party).agreed.has(address)
  }

  spec added = lines.filter(it => not is_repeat(town, it, before.signatures))
  prove every line in added { not addresses.is_meant(town, line.address.trim(), address) }

  prove every i in before.signatures.size..after.signatures.size {
    not addresses.is_meant(town, after.signatures[i].address, address)
  }
}

// This is only for the claim above, which can't edit a petition itself.
fn with_list(take petition: Petition, town: Town, lines: [Line], occasion: Occasion?) -> Petition? {
  add(edit petition, town, lines, occasion, have_signed_again: false)
  petition
}
