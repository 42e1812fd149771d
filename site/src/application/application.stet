// The application, beside a list of what it still lacks.
import icons { Icon }
import ../details
import ../draft
import ../rules/larkfield { town }
import ../rules/wording
import ../sections { Section }
import ../words/advice
import ./paper { Paper }

pub view Application() {
  <div class="application"><Checklist/><Paper/></div>
}

view Checklist() {
  (review, party, today) = (draft.review, details.party, details.today)

  <aside class="card stack">
    <h2>
      if review.is_ready() { "Ready for the council" } else { "Before you file" }
    </h2>
    <ul>
      <Check title="A street is closed" is_done={review.closes_a_street} section={:barricades}>
        "Barricade every way in and out."
      </Check>
      <Check
        title="Every barricade closes something"
        is_done={review.uses_every_barricade}
        section={:barricades}
      >
        if review.closes_a_street { <IdleBarricades/> } else { "Close a street first." }
      </Check>
      <Check
        title="Neighbors agree"
        is_done={review.closes_a_street and review.has_consent}
        section={:doors}
      >
        if review.closes_a_street {
          {advice.on_consent(draft.tally)}
        } else {
          "Close a street first."
        }
      </Check>
      <Check title="Someone's in charge" is_done={review.has_organizer} section={:party}>
        "Give a name, and a phone or email."
      </Check>
      <Check title="The date is allowed" is_done={review.has_date} section={:party}>
        if party.date_problem(today) is some(problem) { "{advice.on_date(problem, today)} " }
        {advice.on_rain_date(party.rain_problems(today), today)}
      </Check>
      <Check title="The hours are allowed" is_done={review.has_hours} section={:party}>
        if party.hours_problem() is some(problem) { {advice.on_hours(problem)} }
      </Check>
      <Check title="Cleanup is covered" is_done={review.is_staffed} section={:party}>
        "Every duty needs a description and a volunteer."
      </Check>
    </ul>
    <button class.primary={review.is_ready()} on.click={Window.print()}>
      <Icon name={icons.printer}/>
      if review.is_ready() { "Print the application" } else { "Print a draft" }
    </button>
  </aside>
}

view IdleBarricades() {
  for i, spot in draft.barricades key i {
    if draft.idle.has(spot) {
      <span class="idle">"Barricade {i + 1}: {wording.place(town, spot)}."</span>
    }
  }
  if draft.idle.size == 1 {
    "Finish its closure or take it down."
  } else {
    "For each, finish its closure or take it down."
  }
}

// The children say what to do, and the section is where to do it.
view Check(title: Str, is_done: Bool, section: Section, children: view()) {
  if is_done {
    <li class="done"><Icon name={icons.circle_check}/>{title}</li>
  } else {
    <li class="to-do">
      <Icon name={icons.circle_dashed}/>
      <div>
        <button class="link" on.click={sections.go_to(section)}>{title}</button>
        <small>children()</small>
      </div>
    </li>
  }
}
