import ./evidence { Evidence }
import ./helpers { april_3 }
import ./larkfield { town }
import ./petitions { Petition }

// The positions of the signatures that get the warning.
fn warned_among(lines: [(Text, Text)]) -> List<Int> {
  var petition = Petition()
  for (name, address) in lines { petition.sign(name, address, april_3) }
  warned = find(verdicts.explain(Evidence(town, petition, april_3), Set<Address>()))
  warned.keys().filter_map(signature => petition.signatures.find(signature))
}

test "names are the same if they differ only in case or in extra spaces" {
  name = each("zoë bell", "ZOË BELL", "Zoë   Bell", "\u{a0}Zoë\u{a0}\tBell ", "Zoe\u{308} Bell")
  expect warned_among([("Zoë Bell", "1 Wren"), (name, "2 Wren")]) == [0, 1]
}

test "any other difference makes another name" {
  name = each("Zoe Bell", "ZoëBell", "Bell Zoë", "Zoë Bell.", "Zoë Bel", "Zoë")
  expect warned_among([("Zoë Bell", "1 Wren"), (name, "2 Wren")]).is_empty()
}

test "each half of a duplex is another address" {
  expect warned_among([("Ada", "11A Maple"), ("Ada", "11B Maple")]) == [0, 1]
}

test "a signature that's matched to no household neither gets the warning nor causes it" {
  unmatched = each("3 Maple", "9 Wren")
  expect warned_among([("Ada", unmatched), ("Ada", "1 Wren"), ("Ada", "1 wren ct")]).is_empty()
  expect warned_among([("Ada", unmatched), ("Ada", "1 Wren"), ("Ada", "2 Wren")]) == [1, 2]
}
