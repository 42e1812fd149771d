// The sheet that goes round the doors. The whole street sees it, so it shows nobody's answer.
import icons { Icon }
import locale
import time
import extra/data_table
import ../details
import ../draft
import ../map/diagram { Diagram }
import ../map/legend { Legend }
import ../panels/party_form
import ../rules/larkfield { town }
import ../rules/parties { Party }
import ../rules/permit { Lack }
import ../rules/wording
import ./paper { Heading }

// A signature is counted for any rain date too, so its signer has to agree to that.
fn pledge(party: Party) -> Text {
  rain = if party.rain_date is none { "" } else { " or on the rain date instead," }
  "By signing, I agree to this closure on this date,{rain} within these hours."
}

// This only shows on paper.
pub view PetitionSheet() {
  <article class="petition-sheet light" aria-label="Petition sheet">
    <RunningHead party={details.party}/>
    <div class="body">
      <Heading kind="Petition to close a street" party={details.party}/>
      for i, stretch in draft.closed.stretches key i {
        <p class="closed">"Closed: {wording.extent(town, stretch)}."</p>
      }
      <figure><Diagram shows_answers={false}/><Legend shows_answers={false}/></figure>
      <p class="pledge">{pledge(details.party)}</p>
      <Rows/>
    </div>
  </article>
}

// Every page begins with this, since it may get parted from the others.
view RunningHead(party: Party) {
  occasion = party.occasion() else return

  <div class="running-head">
    <div>
      <div class="party">
        <strong>{paper.title(party)}</strong>
        <span>"{locale.date(occasion.date, :long)}, {paper.hours(party) else ""}"</span>
        if occasion.rain_date is some(day) { <span>"Rain date: {locale.date(day, :long)}"</span> }
      </div>
      <div>{pledge(party)}</div>
    </div>
  </div>
}

view Rows() {
  live columns = ["Address", "Effect", "Name", "Signature"].map(
    name => data_table.column(name, name, sortable: false, has_data: false)
  )
  live doors = draft.doors_to_ask.values().flat_map(street => street)
  live one_page = data_table.Query { page_size: town.homes.size }
  live table = data_table.table(@doors, it => it.text(), @columns, @one_page)

  <data_table.Table table={@table} label="Households to sign" cards={false}>
    view cell(address, field) {
      match field {
        "Address" => "{address.text()}"
        "Effect" => "{draft.impact_on(address).label}"
        else => {}
      }
    }
  </data_table.Table>
}

pub view PrintButton() {
  <div class="print-sheet">
    <button disabled={not draft.sheet_lacks.is_empty()} on.click={Window.print()}>
      <Icon name={icons.printer}/>"Print a petition sheet"
    </button>
    for i, lack in draft.sheet_lacks key i {
      <p class="lack muted">{advice(lack, details.today)}</p>
    }
  </div>
}

fn advice(lack: Lack, today: time.Date) -> Text {
  match lack {
    :closed_street => "The sheet needs a closed street."
    :date(:missing) => "The sheet needs a date. Choose one on the Party tab."
    :date(problem) => "The sheet needs another date. {party_form.date_advice(problem, today)}"
    :rain_date(problems) =>
      "The sheet needs another rain date. {party_form.rain_advice(problems, today)}"
    :hours(:missing) => "The sheet needs the party's hours. Choose them on the Party tab."
    :hours(problem) => "The sheet needs other hours. {party_form.hours_advice(problem)}"
    :door => "The sheet needs a door to ask."
  }
}
