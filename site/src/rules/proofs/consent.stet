part of consent

proof fn subset_is_counted(part: Set<Address>, whole: Set<Address>) {
  require every address in part { whole.has(address) }
  claim whole.keys().count(address => part.has(address)) == part.size

  spec found = whole.keys().filter(address => part.has(address))
  pigeonhole(found, address => address, part.keys())
  pigeonhole(part.keys(), address => address, found)
}

proof fn signers_gave_consent(
  gathered: Evidence,
  signatures: [Signature],
  entries: [Entry],
  address: Address,
) {
  require entries.size == signatures.size
  require every i, entry in entries {
    entry.signature == signatures[i]
      and entry.is_consent_of(address) == gathered.is_consent(entry.signature, address)
  }

  claim entries.filter(it => it.is_consent_of(address)).map(it => it.signature.name)
    == consenting(gathered, signatures, address)

  if entries.size > 0 {
    signers_gave_consent(gathered, signatures[1..], entries[1..], address)
  }
}

proof fn signed_homes_are_counted(gathered: Evidence, tally: Tally) {
  spec homes = tally.affected.keys()

  require every address in homes { gathered.has_signed(address) == tally.agreed.has(address) }

  claim homes.count(it => gathered.has_signed(it)) == tally.agreed.size

  subset_is_counted(tally.agreed, tally.affected)
}

proof fn refusals_are_counted(tally: Tally, visits: Map<Address, Visit>) {
  spec homes = tally.affected.keys()

  require every address in homes {
    tally.to_ask.has(address)
      == (not tally.agreed.has(address)
        and (tally.to_sign_again.has(address) or visits.get(address) != :refused))
  }

  claim homes.count(it => tally.standing(visits, it) == :refused) == tally.refusals()
}
