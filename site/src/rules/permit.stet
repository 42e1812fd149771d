// Decides whether an application is ready to go to the council, and a sheet to go round the doors.
import time { Date }
import ./access
import ./closure { Closure }
import ./consent { Tally }
import ./geography { Address, Town }
import ./parties { DateProblem, HoursProblem, Party, RainProblem, is_filled }
import ./petitions { Petition }

pub data Review {
  closes_a_street: Bool,
  uses_every_barricade: Bool,
  has_consent: Bool,
  has_organizer: Bool,
  has_date: Bool,
  has_hours: Bool,
  is_staffed: Bool,
}

pub fn Review.has_details(self) -> Bool {
  @has_organizer and @has_date and @has_hours and @is_staffed
}

// An application is ready as soon as every line of its checklist is ticked, and no sooner.
pub fn Review.is_ready(self) -> Bool {
  claim result
    == (@closes_a_street
      and @uses_every_barricade
      and @has_consent
      and @has_organizer
      and @has_date
      and @has_hours
      and @is_staffed)

  @closes_a_street and @uses_every_barricade and @has_consent and @has_details()
}

pub fn review(town: Town, petition: Petition, party: Party, today: Date) -> Review {
  spec tally = consent.count(town, petition, party.occasion())
  spec are_all_used = every spot in petition.barricades {
    closure.closes_something(town, petition.barricades, spot)
  }

  // These seven carry the rule. Each line of the checklist is ticked just when it's true.
  claim result.closes_a_street == closure.closes_a_street(town, petition.barricades)
  claim result.uses_every_barricade == (result.closes_a_street and are_all_used)
  claim result.has_consent == consent.is_enough(tally.agreed.size, tally.affected)
  claim result.has_organizer == (is_filled(party.organizer) and is_filled(party.contact))
  claim result.has_date
    == (party.date_problem(today) is none and party.rain_problems(today).is_empty())
  claim result.has_hours == (party.hours_problem() is none)
  claim result.is_staffed == parties.has_volunteers(party.duties)

  // The rest name a harm in plain values, so they'd catch a slip in a helper that the seven share
  // with the code.

  // No application is ready with a rain date that's outside its limits.
  claim if result.is_ready() and party.rain_date is some(rain) {
    party.date is some(day)
      and 1 <= rain.day_number() - day.day_number() <= 14
      and rain.day_number() - today.day_number() <= 365
  }

  // So a rain date is no way round the notice that the council needs.
  claim if result.is_ready() and party.rain_date is some(rain) {
    rain.day_number() - today.day_number() >= 14
  }

  // The council never gets one with no barricade, nobody to call or nobody to clean up.
  claim if result.is_ready() {
    petition.barricades.size > 0
      and party.organizer != ""
      and party.contact != ""
      and party.duties.size > 0
      and every duty in party.duties { duty.volunteer != "" }
  }

  closes_a_street = not closure.find(town, petition.barricades).stretches.is_empty()
  Review {
    closes_a_street,
    uses_every_barricade: closes_a_street
      and closure.idle_barricades(town, petition.barricades).is_empty(),
    has_consent: consent.count(town, petition, party.occasion()).is_met(),
    has_organizer: party.has_organizer(),
    has_date: party.date_problem(today) is none and party.rain_problems(today).is_empty(),
    has_hours: party.hours_problem() is none,
    is_staffed: party.is_staffed(),
  }
}

pub type Lack =
  | closed_street
  | date(DateProblem)
  | rain_date(List<RainProblem>)
  | hours(HoursProblem)
  | door

// What's missing before a petition sheet can be printed.
pub fn sheet_lacks(closed: Closure, tally: Tally, party: Party, today: Date) -> List<Lack> {
  // Nobody is asked to sign for nothing, or for a time that the council won't allow.
  claim result.is_empty()
    == (closed.stretches.size > 0
      and party.date_problem(today) is none
      and party.rain_problems(today).is_empty()
      and party.hours_problem() is none
      and tally.to_ask.size > 0)

  // So the sheet has a date and hours for its signatures to count for.
  claim if result.is_empty() { party.occasion() is not none }

  var lacks = List<Lack>()
  if closed.stretches.is_empty() { lacks.push(:closed_street) }
  if party.date_problem(today) is some(problem) { lacks.push(:date(problem)) }
  rain_problems = party.rain_problems(today)
  if not rain_problems.is_empty() { lacks.push(:rain_date(rain_problems)) }
  if party.hours_problem() is some(problem) { lacks.push(:hours(problem)) }
  if tally.to_ask.is_empty() { lacks.push(:door) }
  lacks
}
