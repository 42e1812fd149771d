part of standings

// What the organizer and the council read about each household is what was counted.
pub proof fn households_match_the_tally(
  town: Town,
  petition: Petition,
  occasion: Occasion?,
  address: Address,
) {
  spec tally = consent.count(town, petition, occasion)
  spec standing = of(tally, petition.visits, address)
  claim (standing == :not_needed) == not tally.affected.has(address)
  claim (standing == :agreed) == tally.agreed.has(address)
  claim (standing is :not_home | :to_sign_again | :not_asked) == tally.to_ask.has(address)
  claim (standing == :to_sign_again) == tally.to_sign_again.has(address)
  claim if standing == :refused { petition.visits.get(address) == :refused }
  claim if tally.to_ask.has(address) and not tally.to_sign_again.has(address) {
    (standing == :not_home) == (petition.visits.get(address) == :not_home)
  }
}

// As many households are shown as "Said no" as the figures have.
pub proof fn refusals_match_the_tally(town: Town, petition: Petition, occasion: Occasion?) {
  spec tally = consent.count(town, petition, occasion)
  claim tally.affected.keys().count(it => of(tally, petition.visits, it) == :refused)
    == tally.refusals()

  refusals_are_counted(tally, petition.visits)
}

proof fn refusals_are_counted(tally: Tally, visits: Map<Address, Visit>) {
  spec homes = tally.affected.keys()

  require every address in homes {
    tally.to_ask.has(address)
      == (not tally.agreed.has(address)
        and (tally.to_sign_again.has(address) or visits.get(address) != :refused))
  }

  claim homes.count(it => of(tally, visits, it) == :refused) == tally.refusals()
}
