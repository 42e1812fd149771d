part of consent

// Nobody can pad a petition. A signature adds nothing unless it's an affected home's first for this
// date and these hours.
pub proof fn padding_never_helps(
  town: Town,
  honest: Petition,
  padded: Petition,
  extra: Signature,
  occasion: Occasion?,
) {
  require padded.barricades == honest.barricades and padded.knocks == honest.knocks
  require padded.signatures == honest.signatures + [extra]
  require if addresses.household(town, extra.address) is some(address) {
    Evidence(town, honest, occasion).has_signed(address)
      or not Evidence(town, honest, occasion).is_for_the_party(extra)
      or not access.is_affected(town, honest.barricades, address)
  }

  claim count(town, padded, occasion).agreed.size == count(town, honest, occasion).agreed.size
  claim count(town, padded, occasion).required == count(town, honest, occasion).required

  spec before = count(town, honest, occasion)
  spec after = count(town, padded, occasion)
  prove every address: Address { after.affected.has(address) == before.affected.has(address) }
  prove every address: Address { after.agreed.has(address) == before.agreed.has(address) }
  prove after.affected == before.affected and after.agreed == before.agreed
}

// A household that has just said no isn't counted, whatever it had signed and whenever the party
// is.
pub proof fn a_refusal_is_heeded(
  town: Town,
  before: Petition,
  after: Petition,
  address: Address,
  occasion: Occasion?,
) {
  require with_refusal(before, address) == some(after)

  spec tally = count(town, after, occasion)
  claim not tally.agreed.has(address) and not tally.to_ask.has(address)

  // And it speaks for nobody else.
  claim every other: Address {
    other == address or tally.agreed.has(other) == count(town, before, occasion).agreed.has(other)
  }
}

// This is only for the claim above, which can't edit a petition itself.
fn with_refusal(take petition: Petition, address: Address) -> Petition? {
  petition.note(address, :refused)
  petition
}

// Nobody who's counted is shut in at a time that they didn't sign for, whatever the weather.
pub proof fn every_closed_moment_was_signed_for(
  town: Town,
  petition: Petition,
  party: Party,
  address: Address,
) {
  require count(town, petition, party.occasion()).agreed.has(address)
  claim party.date is not none and party.closes is not none and party.reopens is not none
  claim every moment: time.TimeOfDay {
    if party.closes is some(start) and party.reopens is some(end) and start <= moment <= end {
      any signature in petition.signatures {
        addresses.is_meant(town, signature.address, address)
          and signature.signed_for is some(signed)
          and party.date == signed.date
          and (if party.rain_date is some(day) { signed.rain_date == day })
          and signed.closes <= moment <= signed.reopens
      }
    }
  }
}

// Giving up the rain date costs no household's consent.
pub proof fn clearing_the_rain_date_loses_nobody(town: Town, petition: Petition, party: Party) {
  spec cleared = Party { ..party, rain_date: none }
  claim every address in count(town, petition, party.occasion()).agreed {
    count(town, petition, cleared.occasion()).agreed.has(address)
  }
}

internal proof fn subset_is_counted(part: Set<Address>, whole: Set<Address>) {
  require every address in part { whole.has(address) }
  claim whole.keys().count(address => part.has(address)) == part.size

  spec found = whole.keys().filter(address => part.has(address))
  pigeonhole(found, address => address, part.keys())
  pigeonhole(part.keys(), address => address, found)
}
