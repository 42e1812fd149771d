// The application as the council gets it.
import locale
import ../details
import ../draft
import ../map/diagram { Diagram }
import ../map/legend { Legend }
import ../rules/consent
import ../rules/geography { Address }
import ../rules/larkfield { town }
import ../rules/parties { Party }
import ../rules/verdicts
import ../rules/wording
import ./facts { Fact, Facts }
import ./heading { Heading }
import ./household_table { HouseholdTable }

pub view Paper() {
  party = details.party

  <article class="paper light" aria-label="Street closure application">
    <Heading kind="Larkfield Town Council · Application to close a street" party={party}>
      <strong class="stamp" class.ready={draft.review.is_ready()}>
        if draft.review.is_ready() { "Ready to file" } else { "Draft" }
      </strong>
    </Heading>
    <figure><Diagram/><Legend/></figure>
    <ClosedStreets/>
    <Detours/>
    <Cleanup party={party}/>
    <Consent/>
    <footer><span>"Organizer's signature"</span><span>"Date signed"</span></footer>
  </article>
}

view ClosedStreets() {
  <section class="closure">
    <h3>"Closure and barricades"</h3>
    if draft.closed.stretches.is_empty() { <p>"No street is closed yet."</p> }
    for i, stretch in draft.closed.stretches key i { <p>"{wording.extent(town, stretch)}."</p> }
    if details.party.rain_date is some(day) {
      <p>
        "If it rains, the street will be closed on {locale.date(day, :long)} instead, for the same hours."
      </p>
    }
    <ol>
      for i, spot in draft.barricades key i { <li>{wording.place(town, spot)}</li> }
    </ol>
  </section>
}

view Detours() {
  <section class="detours">
    <h3>"Detour"</h3>
    if draft.detours.is_empty() { <p>"No through traffic has to be sent round."</p> }
    <div class="routes">
      for i, detour in draft.detours key i {
        <div>
          <h4>{wording.detour_title(detour)}</h4>
          <ol>
            for j, direction in wording.directions(town, detour) key j { <li>{direction}</li> }
          </ol>
        </div>
      }
    </div>
    for i, lane in draft.traps key i { <p>{wording.trap_warning(town, lane)}</p> }
  </section>
}

view Cleanup(party: Party) {
  <section>
    <h3>"Cleanup"</h3>
    <Facts class="duties">
      for i, duty in party.duties key i { <Fact label={duty.job} value={duty.volunteer}/> }
    </Facts>
  </section>
}

view Consent() {
  tally = draft.tally

  <section class="consent">
    <h3>"Consent"</h3>
    if tally.affected.is_empty() {
      <p>"No household loses its way in or out by car."</p>
    } else {
      <p>
        "Agreed by {tally.agreed.size} of {tally.affected.size.with_noun("affected household", "affected households")}. "
        "The council requires {consent.percent_required}%, which is {tally.required}."
      </p>
      <Households/>
    }
  </section>
}

view Households() {
  <HouseholdTable
    label="Affected households"
    addresses={draft.tally.affected.keys()}
    headings={["Household", "Effect", "Answer"]}
    cell_class="wrap"
  >
    view rest(address) { <Answer address={address}/> }
  </HouseholdTable>
}

view Answer(address: Address) {
  standing = draft.standing(address)

  if standing == :agreed {
    <strong>"Signed by {locale.list(verdicts.signers(draft.entries, address))}"</strong>
  } else {
    {standing.label}
  }
}
