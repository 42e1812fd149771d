// The sheet that goes round the doors. The whole street sees it, so it shows nobody's answer.
import locale
import ../details
import ../draft
import ../map/diagram { Diagram }
import ../map/legend { Legend }
import ../rules/larkfield { town }
import ../rules/parties { Party }
import ../rules/wording
import ../words/occasions
import ./heading { Heading }
import ./household_table { HouseholdTable }

// A signature is counted for any rain date too, so its signer has to agree to that.
fn pledge(party: Party) -> Text {
  rain = if party.rain_date is none { "" } else { " or on the rain date instead," }
  "By signing, I agree to this closure on this date,{rain} within these hours."
}

// This only shows on paper.
pub view PetitionSheet() {
  <article class="petition-sheet light" aria-label="Petition sheet">
    <RunningHead party={details.party}/>
    <div class="body">
      <Heading kind="Petition to close a street" party={details.party}/>
      for i, stretch in draft.closed.stretches key i {
        <p class="closed">"Closed: {wording.extent(town, stretch)}."</p>
      }
      <figure><Diagram shows_answers={false}/><Legend shows_answers={false}/></figure>
      <p class="pledge">{pledge(details.party)}</p>
      <Rows/>
    </div>
  </article>
}

// Every page begins with this, since it may get parted from the others.
view RunningHead(party: Party) {
  occasion = party.occasion() else return

  <div class="running-head">
    <div>
      <div class="party">
        <strong>{heading.title(party)}</strong>
        <span>{occasions.date_and_hours(occasion)}</span>
        if occasion.rain_date is some(day) { <span>"Rain date: {locale.date(day, :long)}"</span> }
      </div>
      <div>{pledge(party)}</div>
    </div>
  </div>
}

view Rows() {
  <HouseholdTable
    label="Households to sign"
    addresses={draft.doors_to_ask.values().flat_map(street => street)}
    headings={["Address", "Effect", "Name", "Signature"]}
  />
}
