// Counts whether enough of the affected households have agreed.
import time
import ./access
import ./addresses
import ./evidence { Evidence, Households }
import ./geography { Address, Town }
import ./parties { Occasion, Party }
import ./petitions { Petition, Signature, Visit }

part proofs/consent

pub const percent_required = 75

pub type Tally {
  pub readonly affected: Set<Address>,
  pub readonly agreed: Set<Address>,
  pub readonly to_ask: Set<Address>,
  pub readonly to_sign_again: Set<Address>,
  pub readonly required: Int,
}
  claim every address in @agreed { @affected.has(address) }
  claim every address in @to_ask { @affected.has(address) and not @agreed.has(address) }
  claim every address in @to_sign_again { @to_ask.has(address) }

  // What's required is the fewest households that make three quarters.
  claim is_enough(@required, @affected) and not is_enough(@required - 1, @affected)

pub spec fn is_enough(households: Int, affected: Set<Address>) -> Bool {
  4 * households >= 3 * affected.size
}

pub fn Tally.is_met(self) -> Bool {
  claim result == is_enough(@agreed.size, @affected)

  @agreed.size >= @required
}

// The fewest more households that would be enough.
pub fn Tally.missing(self) -> Int {
  claim result >= 0 and is_enough(@agreed.size + result, @affected)
  claim result == 0 or not is_enough(@agreed.size + result - 1, @affected)

  max(@required - @agreed.size, 0)
}

pub fn Tally.refusals(self) -> Int {
  claim result == @affected.keys().count(it => not @agreed.has(it) and not @to_ask.has(it))

  proof subset_is_counted(@agreed, @affected)
  proof subset_is_counted(@to_ask, @affected)
  @affected.size - @agreed.size - @to_ask.size
}

// Nobody is told to give up while the doors that are left would do, or sent to knock in vain.
pub fn Tally.is_within_reach(self) -> Bool {
  claim result == is_enough(@agreed.size + @to_ask.size, @affected)

  @missing() <= @to_ask.size
}

pub fn count(town: Town, petition: Petition, occasion: Occasion?) -> Tally {
  spec gathered = Evidence(town, petition, occasion)
  claim every address: Address {
    result.affected.has(address) == access.is_affected(town, petition.barricades, address)
  }

  // It's a set of households that has agreed, so none is in it twice.
  claim every address: Address {
    result.agreed.has(address) == (result.affected.has(address) and gathered.has_signed(address))
  }

  claim every address: Address {
    result.to_sign_again.has(address)
      == (result.affected.has(address)
        and not result.agreed.has(address)
        and gathered.has_signed_last(address))
  }

  claim every address: Address {
    result.to_ask.has(address)
      == (result.affected.has(address)
        and not result.agreed.has(address)
        and (result.to_sign_again.has(address) or petition.visits.get(address) != :refused))
  }

  affected = access.affected(town, petition.barricades)
  Households { with_consent, signed_last } = Evidence(town, petition, occasion).households()
  Tally {
    affected,
    agreed: affected.filter(address => with_consent.has(address)),
    to_ask: affected.filter(
      address => not with_consent.has(address)
        and (signed_last.has(address) or petition.visits.get(address) != :refused)
    ),
    to_sign_again: affected.filter(
      address => not with_consent.has(address) and signed_last.has(address)
    ),
    required: (affected.size * percent_required).ceil_div(100),
  }
}

// Nobody can pad a petition. A signature adds nothing unless it's an affected home's first for this
// date and these hours.
pub proof fn padding_never_helps(
  town: Town,
  honest: Petition,
  padded: Petition,
  extra: Signature,
  occasion: Occasion?,
) {
  require padded.barricades == honest.barricades and padded.knocks == honest.knocks
  require padded.signatures == honest.signatures + [extra]
  require if addresses.household(town, extra.address) is some(address) {
    Evidence(town, honest, occasion).has_signed(address)
      or not Evidence(town, honest, occasion).is_for_the_party(extra)
      or not access.is_affected(town, honest.barricades, address)
  }

  claim count(town, padded, occasion).agreed.size == count(town, honest, occasion).agreed.size
  claim count(town, padded, occasion).required == count(town, honest, occasion).required

  spec before = count(town, honest, occasion)
  spec after = count(town, padded, occasion)
  prove every address: Address { after.affected.has(address) == before.affected.has(address) }
  prove every address: Address { after.agreed.has(address) == before.agreed.has(address) }
  prove after.affected == before.affected and after.agreed == before.agreed
}

// A household that has just said no isn't counted, whatever it had signed and whenever the party
// is.
pub proof fn a_refusal_is_heeded(
  town: Town,
  before: Petition,
  after: Petition,
  address: Address,
  occasion: Occasion?,
) {
  require with_refusal(before, address) == some(after)

  spec tally = count(town, after, occasion)
  claim not tally.agreed.has(address) and not tally.to_ask.has(address)

  // And it speaks for nobody else.
  claim every other: Address {
    other == address or tally.agreed.has(other) == count(town, before, occasion).agreed.has(other)
  }
}

// This is only for the claim above, which can't edit a petition itself.
fn with_refusal(take petition: Petition, address: Address) -> Petition? {
  petition.note(address, :refused)
  petition
}

// Nobody who's counted is shut in at a time that they didn't sign for, whatever the weather.
pub proof fn every_closed_moment_was_signed_for(
  town: Town,
  petition: Petition,
  party: Party,
  address: Address,
) {
  require count(town, petition, party.occasion()).agreed.has(address)
  claim party.date is not none and party.closes is not none and party.reopens is not none
  claim every moment: time.TimeOfDay {
    if party.closes is some(start) and party.reopens is some(end) and start <= moment <= end {
      any signature in petition.signatures {
        addresses.is_meant(town, signature.address, address)
          and signature.signed_for is some(signed)
          and party.date == signed.date
          and (if party.rain_date is some(day) { signed.rain_date == day })
          and signed.closes <= moment <= signed.reopens
      }
    }
  }
}

// Giving up the rain date costs no household's consent.
pub proof fn clearing_the_rain_date_loses_nobody(town: Town, petition: Petition, party: Party) {
  spec cleared = Party { ..party, rain_date: none }
  claim every address in count(town, petition, party.occasion()).agreed {
    count(town, petition, cleared.occasion()).agreed.has(address)
  }
}

// What became of one signature.
pub table Verdict | label: Str {
  counts          | "Counts"
  same_household  | "Same household"
  another_time    | "Signed for another time"
  undated         | "No date given"
  withdrawn       | "Withdrawn"
  not_affected    | "Not affected"
  ambiguous       | "Which home?"
  unknown         | "No such address"
}

pub data Entry { signature: Signature, household: Address?, verdict: Verdict }

// The entry is true of a signature that comes after the earlier ones.
spec fn is_true(
  entry: Entry,
  gathered: Evidence,
  earlier: [Signature],
  affected: Set<Address>,
) -> Bool {
  (signature, written) = (entry.signature, entry.signature.address)
  match entry.household {
    some(address) => {
      remains = affected.has(address) and not gathered.is_withdrawn(signature, address)
      is_for_the_party = gathered.is_for_the_party(signature)
      is_first = not any it in earlier { gathered.is_consent(it, address) }
      addresses.is_meant(gathered.town, written, address) and match entry.verdict {
        :counts => remains and is_for_the_party and is_first
        :same_household => remains and is_for_the_party and not is_first
        :another_time => remains and signature.signed_for is not none and not is_for_the_party
        :undated => remains and signature.signed_for is none
        :withdrawn => affected.has(address) and gathered.is_withdrawn(signature, address)
        :not_affected => not affected.has(address)
        :ambiguous | :unknown => false
      }
    }
    none => match entry.verdict {
      :ambiguous => addresses.homes_that_fit(gathered.town, written) > 1
      :unknown => addresses.homes_that_fit(gathered.town, written) == 0
      else => false
    }
  }
}

// A household's first signature that has no flaw is the one that's said to count.
pub fn explain(gathered: Evidence, affected: Set<Address>) -> List<Entry> {
  spec signatures = gathered.signatures
  claim result.size == signatures.size
  claim every i, entry in result {
    entry.signature == signatures[i] and is_true(entry, gathered, signatures[..i], affected)
  }

  claim result.count(entry => entry.verdict == :counts)
    == affected.keys().count(address => gathered.has_signed(address))

  var entries = List<Entry>(), counted = Set<Address>()
  for at, signature in gathered.signatures {
    invariant entries.size == at and entries.count(it => it.verdict == :counts) == counted.size
    invariant every i, entry in entries {
      entry.signature == signatures[i] and is_true(entry, gathered, signatures[..i], affected)
    }

    invariant every address: Address {
      counted.has(address)
        == (affected.has(address)
          and any it in signatures[..at] { gathered.is_consent(it, address) })
    }

    household = addresses.household(gathered.town, signature.address)
    verdict: Verdict = match household {
      some(address) if not affected.has(address) => :not_affected
      some(address) => match gathered.flaw(signature, address) {
        some(:withdrawn) => :withdrawn
        some(:undated) => :undated
        some(:another_time) => :another_time
        none => if counted.add(address) { :counts } else { :same_household }
      }
      none if addresses.candidates(gathered.town, signature.address).is_empty() => :unknown
      none => :ambiguous
    }

    entries.push(Entry { signature, household, verdict })
  }

  proof subset_is_counted(counted, affected)
  entries
}

// Where one household stands.
pub table Standing | label: Str {
  not_needed       | "Its consent isn't needed"
  agreed           | "Agreed"
  refused          | "Said no"
  not_home         | "Nobody was home"
  to_sign_again    | "Needs to sign again"
  not_asked        | "Not asked yet"
}

pub fn Tally.standing(self, visits: Map<Address, Visit>, address: Address) -> Standing {
  if not @affected.has(address) { return :not_needed }
  if @agreed.has(address) { return :agreed }
  if @to_sign_again.has(address) { return :to_sign_again }

  match visits.get(address) {
    some(:refused) => :refused
    some(:not_home) => :not_home
    none => :not_asked
  }
}

fn Entry.is_consent_of(self, address: Address) -> Bool {
  @household == address and @verdict is :counts | :same_household
}

pub fn signers(entries: [Entry], address: Address) -> List<Text> {
  claim result == entries.filter(it => it.is_consent_of(address)).map(it => it.signature.name)

  entries.filter_map(it => if it.is_consent_of(address) { it.signature.name } else { none })
}

// What the organizer and the council read about each household is what was counted.
pub proof fn households_match_the_tally(
  town: Town,
  petition: Petition,
  occasion: Occasion?,
  address: Address,
) {
  spec tally = count(town, petition, occasion)
  spec standing = tally.standing(petition.visits, address)
  claim (standing == :not_needed) == not tally.affected.has(address)
  claim (standing == :agreed) == tally.agreed.has(address)
  claim (standing is :not_home | :to_sign_again | :not_asked) == tally.to_ask.has(address)
  claim (standing == :to_sign_again) == tally.to_sign_again.has(address)
  claim if standing == :refused { petition.visits.get(address) == :refused }
  claim if tally.to_ask.has(address) and not tally.to_sign_again.has(address) {
    (standing == :not_home) == (petition.visits.get(address) == :not_home)
  }
}

// A household's signers are those whose consent stands, so it has some just if it has agreed.
pub proof fn signers_match_the_tally(
  town: Town,
  petition: Petition,
  occasion: Occasion?,
  address: Address,
) {
  spec tally = count(town, petition, occasion)
  spec gathered = Evidence(town, petition, occasion)
  spec entries = explain(gathered, tally.affected)
  spec names = signers(entries, address)
  claim if tally.affected.has(address) {
    names == consenting(gathered, petition.signatures, address)
  }

  claim (names.size > 0) == tally.agreed.has(address)

  if tally.affected.has(address) {
    signers_gave_consent(gathered, petition.signatures, entries, address)
  }
}

spec fn consenting(gathered: Evidence, signatures: [Signature], address: Address) -> [Text] {
  signatures.filter(it => gathered.is_consent(it, address)).map(it => it.name)
}

// And the lists add up to the figures above them.
pub proof fn totals_match_the_tally(town: Town, petition: Petition, occasion: Occasion?) {
  spec tally = count(town, petition, occasion)
  spec gathered = Evidence(town, petition, occasion)
  spec entries = explain(gathered, tally.affected)
  claim entries.count(entry => entry.verdict == :counts) == tally.agreed.size
  claim tally.affected.keys().count(it => tally.standing(petition.visits, it) == :refused)
    == tally.refusals()

  signed_homes_are_counted(gathered, tally)
  refusals_are_counted(tally, petition.visits)
}
