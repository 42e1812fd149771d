// Says where each household stands, from the tally and the latest note from its door.
import ./consent { Tally }
import ./geography { Address, Town }
import ./parties { Occasion }
import ./petitions { Petition, Visit }

// This part claims that the standings agree with the tally.
part proofs/standings

pub table Standing | label: Str {
  not_needed       | "Its consent isn't needed"
  agreed           | "Agreed"
  refused          | "Said no"
  not_home         | "Nobody was home"
  to_sign_again    | "Needs to sign again"
  not_asked        | "Not asked yet"
}

pub fn of(tally: Tally, visits: Map<Address, Visit>, address: Address) -> Standing {
  if not tally.affected.has(address) { return :not_needed }
  if tally.agreed.has(address) { return :agreed }
  if tally.to_sign_again.has(address) { return :to_sign_again }

  match visits.get(address) {
    some(:refused) => :refused
    some(:not_home) => :not_home
    none => :not_asked
  }
}
