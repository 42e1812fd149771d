// Reads the signatures against the knocks and the party's time, to tell whose consent stands. It
// takes no account of the barricades.
import ./addresses
import ./geography { Address, Town }
import ./parties { Occasion }
import ./petitions { Knock, Petition, Signature, Visit }

// This only borrows its parts, so making one copies nothing.
pub data Evidence { town: read Town, signatures: [Signature], knocks: [Knock], occasion: Occasion? }

pub fn Evidence.new(town: Town, petition: Petition, occasion: Occasion?) -> Evidence {
  // The count and its claims both start from this, so they wouldn't notice a slip in it.
  claim result.signatures == petition.signatures and result.knocks == petition.knocks
  claim result.town == town and result.occasion == occasion

  Evidence { town, signatures: petition.signatures, knocks: petition.knocks, occasion }
}

// It was signed for the party's date and any rain date that it has, and for at least its hours.
pub spec fn Evidence.is_for_the_party(self, signature: Signature) -> Bool {
  signature.signed_for is some(signed)
    and @occasion is some(party)
    and party.date == signed.date
    and (party.rain_date is none or party.rain_date == signed.rain_date)
    and party.closes >= signed.closes
    and party.reopens <= signed.reopens
}

pub spec fn Evidence.is_withdrawn(self, signature: Signature, address: Address) -> Bool {
  signature.is_followed_by(:refused, address, @knocks)
}

// The signature is this household's, it's for this party, and they haven't said no since.
pub spec fn Evidence.is_consent(self, signature: Signature, address: Address) -> Bool {
  addresses.is_meant(@town, signature.address, address)
    and @is_for_the_party(signature)
    and not @is_withdrawn(signature, address)
}

pub spec fn Evidence.has_signed(self, address: Address) -> Bool {
  any signature in @signatures { @is_consent(signature, address) }
}

// The household's latest answer was a signature, whatever that was for.
pub spec fn Evidence.has_signed_last(self, address: Address) -> Bool {
  any signature in @signatures {
    addresses.is_meant(@town, signature.address, address)
      and every visit: Visit { not signature.is_followed_by(visit, address, @knocks) }
  }
}

pub data Households { with_consent: Set<Address>, signed_last: Set<Address> }

pub fn Evidence.households(self) -> Households {
  claim every address: Address { result.with_consent.has(address) == @has_signed(address) }
  claim every address: Address { result.signed_last.has(address) == @has_signed_last(address) }

  var with_consent = Set<Address>(), signed_last = Set<Address>()
  for signature in @signatures {
    address = addresses.household(@town, signature.address) else continue
    if @flaw(signature, address) is none { _ = with_consent.add(address) }
    if not signature.is_followed_by(:refused, address, @knocks)
        and not signature.is_followed_by(:not_home, address, @knocks) {
      _ = signed_last.add(address)
    }
  }

  Households { with_consent, signed_last }
}

pub type Flaw = withdrawn | undated | another_time

// The first reason, if there is one, that a signature isn't its household's consent.
pub fn Evidence.flaw(self, signature: Signature, address: Address) -> Flaw? {
  if signature.is_followed_by(:refused, address, @knocks) { return :withdrawn }
  signed = signature.signed_for else return :undated
  party = @occasion else return :another_time
  if party.rain_date is not none and party.rain_date != signed.rain_date { return :another_time }
  is_within =
    party.date == signed.date and signed.closes <= party.closes and party.reopens <= signed.reopens
  if is_within { none } else { :another_time }
}
