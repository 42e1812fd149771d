// Says of each signature whether it counts, and why not.
import ./addresses
import ./consent { Tally }
import ./evidence { Evidence }
import ./geography { Address, Town }
import ./parties { Occasion }
import ./petitions { Petition, Signature }

// This part claims that the verdicts and the signers agree with the tally.
part proofs/verdicts

// What became of one signature.
pub table Verdict | label: Str {
  counts          | "Counts"
  same_household  | "Same household"
  another_time    | "Signed for another time"
  undated         | "No date given"
  withdrawn       | "Withdrawn"
  not_affected    | "Not affected"
  ambiguous       | "Which home?"
  unknown         | "No such address"
}

pub data Entry { signature: Signature, household: Address?, verdict: Verdict }

// A household's first signature that has no flaw is the one that's said to count.
pub fn explain(gathered: Evidence, affected: Set<Address>) -> List<Entry> {
  spec signatures = gathered.signatures
  claim result.size == signatures.size
  claim every i, entry in result {
    entry.signature == signatures[i] and is_true(entry, gathered, signatures[..i], affected)
  }

  claim result.count(entry => entry.verdict == :counts)
    == affected.keys().count(address => gathered.has_signed(address))

  var entries = List<Entry>(), counted = Set<Address>()
  for at, signature in gathered.signatures {
    invariant entries.size == at and entries.count(it => it.verdict == :counts) == counted.size
    invariant every i, entry in entries {
      entry.signature == signatures[i] and is_true(entry, gathered, signatures[..i], affected)
    }

    invariant every address: Address {
      counted.has(address)
        == (affected.has(address)
          and any it in signatures[..at] { gathered.is_consent(it, address) })
    }

    household = addresses.household(gathered.town, signature.address)
    verdict: Verdict = match household {
      some(address) if not affected.has(address) => :not_affected
      some(address) => match gathered.flaw(signature, address) {
        some(:withdrawn) => :withdrawn
        some(:undated) => :undated
        some(:another_time) => :another_time
        none => if counted.add(address) { :counts } else { :same_household }
      }
      none if addresses.candidates(gathered.town, signature.address).is_empty() => :unknown
      none => :ambiguous
    }

    entries.push(Entry { signature, household, verdict })
  }

  proof consent.subset_is_counted(counted, affected)
  entries
}

// The entry is true of a signature that comes after the earlier ones.
spec fn is_true(
  entry: Entry,
  gathered: Evidence,
  earlier: [Signature],
  affected: Set<Address>,
) -> Bool {
  (signature, written) = (entry.signature, entry.signature.address)
  match entry.household {
    some(address) => {
      remains = affected.has(address) and not gathered.is_withdrawn(signature, address)
      is_for_the_party = gathered.is_for_the_party(signature)
      is_first = not any it in earlier { gathered.is_consent(it, address) }
      addresses.is_meant(gathered.town, written, address) and match entry.verdict {
        :counts => remains and is_for_the_party and is_first
        :same_household => remains and is_for_the_party and not is_first
        :another_time => remains and signature.signed_for is not none and not is_for_the_party
        :undated => remains and signature.signed_for is none
        :withdrawn => affected.has(address) and gathered.is_withdrawn(signature, address)
        :not_affected => not affected.has(address)
        :ambiguous | :unknown => false
      }
    }
    none => match entry.verdict {
      :ambiguous => addresses.homes_that_fit(gathered.town, written) > 1
      :unknown => addresses.homes_that_fit(gathered.town, written) == 0
      else => false
    }
  }
}

pub fn signers(entries: [Entry], address: Address) -> List<Text> {
  claim result == entries.filter(it => it.is_consent_of(address)).map(it => it.signature.name)

  entries.filter_map(it => if it.is_consent_of(address) { it.signature.name } else { none })
}

fn Entry.is_consent_of(self, address: Address) -> Bool {
  @household == address and @verdict is :counts | :same_household
}
