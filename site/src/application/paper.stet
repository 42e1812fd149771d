// The application as the council gets it.
import locale
import extra/data_table
import ../details
import ../draft
import ../map/diagram { Diagram }
import ../map/legend { Legend }
import ../rules/consent
import ../rules/geography { Address }
import ../rules/larkfield { town }
import ../rules/parties { Party }
import ../rules/verdicts
import ../rules/wording
import ../words/occasions

const blank = "—"

fn or_else(text: Str, fallback: Str = blank) -> Text {
  if parties.is_filled(text) { text } else { fallback }
}

pub view Paper() {
  party = details.party

  <article class="paper light" aria-label="Street closure application">
    <Heading kind="Larkfield Town Council · Application to close a street" party={party}>
      <strong class="stamp" class.ready={draft.review.is_ready()}>
        if draft.review.is_ready() { "Ready to file" } else { "Draft" }
      </strong>
    </Heading>
    <figure><Diagram/><Legend/></figure>
    <ClosedStreets/>
    <Detours/>
    <Cleanup party={party}/>
    <Consent/>
    <footer><span>"Organizer's signature"</span><span>"Date signed"</span></footer>
  </article>
}

// The petition sheet begins with this too. The children stand beside the title.
pub view Heading(kind: Str, party: Party, children: view()) {
  <header>
    <div>
      <p>{kind}</p>
      <h2>{title(party)}</h2>
    </div>
    children()
  </header>
  <dl class="facts">
    <div><dt>"Organizer"</dt><dd>{or_else(party.organizer)}</dd></div>
    <div><dt>"Contact"</dt><dd>{or_else(party.contact)}</dd></div>
    <div><dt>"Date"</dt><dd>{party.date.map(day => locale.date(day, :long)) else blank}</dd></div>
    if party.rain_date is some(day) {
      <div><dt>"Rain date"</dt><dd>{locale.date(day, :long)}</dd></div>
    }
    <div><dt>"Street closed"</dt><dd>{hours(party) else blank}</dd></div>
  </dl>
}

pub fn title(party: Party) -> Text { or_else(party.title, fallback: "Block party") }

fn hours(party: Party) -> Text? { occasions.hours(try party.closes, try party.reopens) }

view ClosedStreets() {
  <section class="closure">
    <h3>"Closure and barricades"</h3>
    if draft.closed.stretches.is_empty() { <p>"No street is closed yet."</p> }
    for i, stretch in draft.closed.stretches key i { <p>"{wording.extent(town, stretch)}."</p> }
    if details.party.rain_date is some(day) {
      <p>
        "If it rains, the street will be closed on {locale.date(day, :long)} instead, for the same hours."
      </p>
    }
    <ol>
      for i, spot in draft.barricades key i { <li>{wording.place(town, spot)}</li> }
    </ol>
  </section>
}

view Detours() {
  <section class="detours">
    <h3>"Detour"</h3>
    if draft.detours.is_empty() { <p>"No through traffic has to be sent round."</p> }
    <div class="routes">
      for i, detour in draft.detours key i {
        <div>
          <h4>{wording.detour_title(detour)}</h4>
          <ol>
            for j, direction in wording.directions(town, detour) key j { <li>{direction}</li> }
          </ol>
        </div>
      }
    </div>
    for i, lane in draft.traps key i { <p>{wording.trap_warning(town, lane)}</p> }
  </section>
}

view Cleanup(party: Party) {
  <section>
    <h3>"Cleanup"</h3>
    <dl class="duties">
      for i, duty in party.duties key i {
        <div><dt>{or_else(duty.job)}</dt><dd>{or_else(duty.volunteer)}</dd></div>
      }
    </dl>
  </section>
}

view Consent() {
  tally = draft.tally

  <section class="consent">
    <h3>"Consent"</h3>
    if tally.affected.is_empty() {
      <p>"No household loses its way in or out by car."</p>
    } else {
      <p>
        "Agreed by {tally.agreed.size} of {tally.affected.size.with_noun("affected household", "affected households")}. "
        "The council requires {consent.percent_required}%, which is {tally.required}."
      </p>
      <Households/>
    }
  </section>
}

view Households() {
  live columns = ["Household", "Effect", "Answer"].map(
    name => data_table.column(name, name, cell_class: "wrap", has_data: false)
  )
  live one_page = data_table.Query { page_size: town.homes.size }
  live table = data_table.table(draft.tally.affected.keys(), it => it.text(), @columns, @one_page)

  <data_table.Table table={@table} label="Affected households" cards={false}>
    view cell(address, field) {
      match field {
        "Household" => "{address.text()}"
        "Effect" => "{draft.impact_on(address).label}"
        else => <Answer address={address}/>
      }
    }
  </data_table.Table>
}

view Answer(address: Address) {
  standing = draft.standing(address)

  if standing == :agreed {
    <strong>"Signed by {locale.list(verdicts.signers(draft.entries, address))}"</strong>
  } else {
    {standing.label}
  }
}
