// Counts whether enough of the affected households have agreed.
import fields
import ./access
import ./addresses
import ./geography { Address, Town }
import ./petitions { Petition, Signature, Visit }

pub const percent_required = 75

pub data Tally { affected: Set<Address>, agreed: Set<Address>, to_ask: Set<Address>, required: Int }

pub fn Tally.is_met(self) -> Bool { @agreed.size >= @required }
pub fn Tally.missing(self) -> Int { max(@required - @agreed.size, 0) }
pub fn Tally.refusals(self) -> Int { @affected.size - @agreed.size - @to_ask.size }
pub fn Tally.is_within_reach(self) -> Bool { @missing() <= @to_ask.size }

pub spec fn has_signed(town: Town, signatures: [Signature], address: Address) -> Bool {
  any signature in signatures { addresses.is_meant(town, signature.address, address) }
}

pub fn count(town: Town, petition: Petition) -> Tally {
  claim every address: Address {
    result.affected.has(address) == access.is_affected(town, petition.barricades, address)
  }

  // It's a set of households that has agreed, so none is in it twice.
  claim every address: Address {
    result.agreed.has(address)
      == (result.affected.has(address) and has_signed(town, petition.signatures, address))
  }

  claim every address: Address {
    result.to_ask.has(address)
      == (result.affected.has(address)
        and not result.agreed.has(address)
        and petition.visits.get(address) != :refused)
  }

  // What's required is the fewest households that make three quarters.
  claim 4 * (result.required - 1) < 3 * result.affected.size <= 4 * result.required

  affected = access.affected(town, petition.barricades)
  signed = signed_households(town, petition.signatures)
  Tally {
    affected,
    agreed: affected.filter(address => signed.has(address)),
    to_ask: affected.filter(
      address => not signed.has(address) and petition.visits.get(address) != :refused
    ),
    required: (affected.size * percent_required).ceil_div(100),
  }
}

fn signed_households(town: Town, signatures: [Signature]) -> Set<Address> {
  claim every address: Address { result.has(address) == has_signed(town, signatures, address) }

  Set.of(signatures.filter_map(signature => addresses.household(town, signature.address)))
}

// Nobody can pad a petition. A signature adds nothing unless it's the first from an affected home.
pub proof fn padding_never_helps(town: Town, honest: Petition, padded: Petition, extra: Signature) {
  require padded.barricades == honest.barricades
  require padded.signatures == honest.signatures + [extra]
  require if addresses.household(town, extra.address) is some(address) {
    has_signed(town, honest.signatures, address)
      or not access.is_affected(town, honest.barricades, address)
  }

  claim count(town, padded).agreed.size == count(town, honest).agreed.size
  claim count(town, padded).required == count(town, honest).required

  spec before = count(town, honest)
  spec after = count(town, padded)
  prove every address: Address { after.affected.has(address) == before.affected.has(address) }
  prove every address: Address { after.agreed.has(address) == before.agreed.has(address) }
  prove after.affected == before.affected and after.agreed == before.agreed
}

// What became of one signature.
pub table Verdict | label: Str {
  counts          | "Counts"
  same_household  | "Same household"
  not_affected    | "Not affected"
  ambiguous       | "Which home?"
  unknown         | "No such address"
}

pub data Entry { signature: Signature, household: Address?, verdict: Verdict }
pub Entry is fields.Fields

// The first signature from a household is the one that's said to count.
pub fn explain(town: Town, signatures: [Signature], affected: Set<Address>) -> List<Entry> {
  var counted = Set<Address>()
  signatures.map(signature => {
    household = addresses.household(town, signature.address)
    verdict: Verdict = match household {
      some(address) if not affected.has(address) => :not_affected
      some(address) => if counted.add(address) { :counts } else { :same_household }
      none => if addresses.candidates(town, signature.address).is_empty() {
        :unknown
      } else {
        :ambiguous
      }
    }

    Entry { signature, household, verdict }
  })
}

// Where one household stands.
pub table Standing | label: Str {
  not_needed       | "Its consent isn't needed"
  agreed           | "Agreed"
  refused          | "Said no"
  not_home         | "Nobody was home"
  not_asked        | "Not asked yet"
}

pub fn Tally.standing(self, visits: Map<Address, Visit>, address: Address) -> Standing {
  if not @affected.has(address) { return :not_needed }
  if @agreed.has(address) { return :agreed }

  match visits.get(address) {
    some(:refused) => :refused
    some(:not_home) => :not_home
    none => :not_asked
  }
}

pub fn signers(entries: [Entry], address: Address) -> List<Text> {
  entries.filter_map(entry => if entry.household == address { entry.signature.name } else { none })
}
