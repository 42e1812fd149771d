// Finds the names that have signed for more than one household. They still count, since neighbors
// can share a name, so this only reads the verdicts.
import ./geography { Address }
import ./names { compared_name }
import ./petitions { Signature }
import ./verdicts { Entry }

fn name_of(entry: Entry) -> Text { compared_name(entry.signature.name) }

// The entry is matched to a household, and one with the same name is matched to another.
spec fn has_namesake(entry: Entry, entries: [Entry]) -> Bool {
  entry.household is not none and any other in entries {
    name_of(other) == name_of(entry)
      and other.household is not none
      and other.household != entry.household
  }
}

pub fn find(entries: [Entry]) -> Set<Signature> {
  claim every signature: Signature {
    result.has(signature) == any entry in entries {
      entry.signature == signature and has_namesake(entry, entries)
    }
  }

  // A name is shared once it has signed for a household other than its first.
  var first_homes = Map<Text, Address>(), shared = Set<Text>()
  for at, entry in entries {
    invariant every name, first in first_homes {
      any it in entries[..at] { name_of(it) == name and it.household == first }
    }

    invariant every name in shared {
      first_homes.has(name) and any it in entries[..at] {
        name_of(it) == name and it.household is some(address) and first_homes.get(name) != address
      }
    }

    invariant every it in entries[..at] {
      if it.household is some(address) {
        first_homes.has(name_of(it))
          and (first_homes.get(name_of(it)) == address or shared.has(name_of(it)))
      }
    }

    home = entry.household else continue
    if first_homes.get_or_insert(name_of(entry), home) != home { _ = shared.add(name_of(entry)) }
  }

  prove every entry in entries {
    has_namesake(entry, entries) == (entry.household is not none and shared.has(name_of(entry)))
  }

  warned = entries.filter(it => it.household is not none and shared.has(name_of(it)))
  Set.of(warned.map(it => it.signature))
}
