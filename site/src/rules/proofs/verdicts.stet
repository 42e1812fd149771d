part of verdicts

// As many signatures are said to count as households have agreed.
pub proof fn verdicts_match_the_tally(town: Town, petition: Petition, occasion: Occasion?) {
  spec tally = consent.count(town, petition, occasion)
  spec gathered = Evidence(town, petition, occasion)
  claim explain(gathered, tally.affected).count(it => it.verdict == :counts) == tally.agreed.size

  signed_homes_are_counted(gathered, tally)
}

// A household's signers are those whose consent stands, so it has some just if it has agreed.
pub proof fn signers_match_the_tally(
  town: Town,
  petition: Petition,
  occasion: Occasion?,
  address: Address,
) {
  spec tally = consent.count(town, petition, occasion)
  spec gathered = Evidence(town, petition, occasion)
  spec entries = explain(gathered, tally.affected)
  spec names = signers(entries, address)
  claim if tally.affected.has(address) {
    names == consenting(gathered, petition.signatures, address)
  }

  claim (names.size > 0) == tally.agreed.has(address)

  if tally.affected.has(address) {
    signers_gave_consent(gathered, petition.signatures, entries, address)
  }
}

spec fn consenting(gathered: Evidence, signatures: [Signature], address: Address) -> [Text] {
  signatures.filter(it => gathered.is_consent(it, address)).map(it => it.name)
}

proof fn signed_homes_are_counted(gathered: Evidence, tally: Tally) {
  spec homes = tally.affected.keys()

  require every address in homes { gathered.has_signed(address) == tally.agreed.has(address) }

  claim homes.count(it => gathered.has_signed(it)) == tally.agreed.size

  consent.subset_is_counted(tally.agreed, tally.affected)
}

proof fn signers_gave_consent(
  gathered: Evidence,
  signatures: [Signature],
  entries: [Entry],
  address: Address,
) {
  require entries.size == signatures.size
  require every i, entry in entries {
    entry.signature == signatures[i]
      and entry.is_consent_of(address) == gathered.is_consent(entry.signature, address)
  }

  claim entries.filter(it => it.is_consent_of(address)).map(it => it.signature.name)
    == consenting(gathered, signatures, address)

  if entries.size > 0 {
    signers_gave_consent(gathered, signatures[1..], entries[1..], address)
  }
}
