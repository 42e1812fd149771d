// Counts whether enough of the affected households have agreed.
import time
import ./access
import ./addresses
import ./evidence { Evidence, Households }
import ./geography { Address, Town }
import ./parties { Occasion, Party }
import ./petitions { Petition, Signature }

// This part claims what padding, a refusal and a change of time can do to the count.
part proofs/consent

pub const percent_required = 75

pub fn count(town: Town, petition: Petition, occasion: Occasion?) -> Tally {
  spec gathered = Evidence(town, petition, occasion)
  claim every address: Address {
    result.affected.has(address) == access.is_affected(town, petition.barricades, address)
  }

  // It's a set of households that has agreed, so none is in it twice.
  claim every address: Address {
    result.agreed.has(address) == (result.affected.has(address) and gathered.has_signed(address))
  }

  claim every address: Address {
    result.to_sign_again.has(address)
      == (result.affected.has(address)
        and not result.agreed.has(address)
        and gathered.has_signed_last(address))
  }

  claim every address: Address {
    result.to_ask.has(address)
      == (result.affected.has(address)
        and not result.agreed.has(address)
        and (result.to_sign_again.has(address) or petition.visits.get(address) != :refused))
  }

  affected = access.affected(town, petition.barricades)
  Households { with_consent, signed_last } = Evidence(town, petition, occasion).households()
  Tally {
    affected,
    agreed: affected.filter(address => with_consent.has(address)),
    to_ask: affected.filter(
      address => not with_consent.has(address)
        and (signed_last.has(address) or petition.visits.get(address) != :refused)
    ),
    to_sign_again: affected.filter(
      address => not with_consent.has(address) and signed_last.has(address)
    ),
    required: (affected.size * percent_required).ceil_div(100),
  }
}

pub type Tally {
  pub readonly affected: Set<Address>,
  pub readonly agreed: Set<Address>,
  pub readonly to_ask: Set<Address>,
  pub readonly to_sign_again: Set<Address>,
  pub readonly required: Int,
}
  claim every address in @agreed { @affected.has(address) }
  claim every address in @to_ask { @affected.has(address) and not @agreed.has(address) }
  claim every address in @to_sign_again { @to_ask.has(address) }

  // What's required is the fewest households that make three quarters.
  claim is_enough(@required, @affected) and not is_enough(@required - 1, @affected)

pub spec fn is_enough(households: Int, affected: Set<Address>) -> Bool {
  4 * households >= 3 * affected.size
}

pub fn Tally.is_met(self) -> Bool {
  claim result == is_enough(@agreed.size, @affected)

  @agreed.size >= @required
}

// The fewest more households that would be enough.
pub fn Tally.missing(self) -> Int {
  claim result >= 0 and is_enough(@agreed.size + result, @affected)
  claim result == 0 or not is_enough(@agreed.size + result - 1, @affected)

  max(@required - @agreed.size, 0)
}

pub fn Tally.refusals(self) -> Int {
  claim result == @affected.keys().count(it => not @agreed.has(it) and not @to_ask.has(it))

  proof subset_is_counted(@agreed, @affected)
  proof subset_is_counted(@to_ask, @affected)
  @affected.size - @agreed.size - @to_ask.size
}

// Nobody is told to give up while the doors that are left would do, or sent to knock in vain.
pub fn Tally.is_within_reach(self) -> Bool {
  claim result == is_enough(@agreed.size + @to_ask.size, @affected)

  @missing() <= @to_ask.size
}
