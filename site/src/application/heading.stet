// The application and the petition sheet both begin with the party's title and details.
import locale
import ../rules/parties { Party, is_filled }
import ../words/occasions
import ./facts { Fact, Facts }

// The children stand beside the title.
pub view Heading(kind: Str, party: Party, children: view()) {
  <header>
    <div>
      <p>{kind}</p>
      <h2>{title(party)}</h2>
    </div>
    children()
  </header>
  <Facts class="facts">
    <Fact label="Organizer" value={party.organizer}/>
    <Fact label="Contact" value={party.contact}/>
    <Fact label="Date" value={party.date.map(day => locale.date(day, :long)) else ""}/>
    if party.rain_date is some(day) { <Fact label="Rain date" value={locale.date(day, :long)}/> }
    <Fact label="Street closed" value={hours(party) else ""}/>
  </Facts>
}

pub fn title(party: Party) -> Text {
  if is_filled(party.title) { party.title } else { "Block party" }
}

fn hours(party: Party) -> Text? { occasions.hours(try party.closes, try party.reopens) }
