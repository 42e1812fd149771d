import icons { Icon }
import time { Date }
import ../rules/parties { Duty, Party }
import ../words/advice
import ./remove_button { RemoveButton }

pub view PartyForm(edit party: Party, today: Date, to_sign_again: Int) {
  live rain_problems = @party.rain_problems(today)

  <section class="stack" tabindex="-1">
    <h2>"About the party"</h2>
    <label>"What's it called?" <input placeholder="Block party" value={edit @party.title}/></label>
    <div class="pair">
      <label>"Organizer" <input autocomplete="name" value={edit @party.organizer}/></label>
      <label>"Phone or email" <input value={edit @party.contact}/></label>
    </div>
    <div class="pair">
      <label>"Date" <input type="date" value={edit @party.date}/></label>
      <label>"Rain date" <input type="date" value={edit @party.rain_date}/></label>
    </div>
    <div class="pair">
      <label>"Street closes" <input type="time" value={edit @party.closes}/></label>
      <label>"Street reopens" <input type="time" value={edit @party.reopens}/></label>
    </div>
    <div class="conditions" role="status">
      if @party.date_problem(today) is some(problem) {
        <p class={if problem == :missing { "muted" } else { "danger" }}>
          {advice.on_date(problem, today)}
        </p>
      }
      if not @rain_problems.is_empty() {
        <p class="danger">{advice.on_rain_date(@rain_problems, today)}</p>
      }
      if @party.hours_problem() is some(problem) {
        <p class={if problem == :missing { "muted" } else { "danger" }}>
          {advice.on_hours(problem)}
        </p>
      }
      if to_sign_again > 0 {
        <p class="warning to-sign-again">
          "{to_sign_again.with_noun("household needs", "households need")} to sign again."
        </p>
        if @party.rain_date is not none {
          <p class="muted">"A signature only counts if it was given for this rain date too."</p>
        }
      }
    </div>
    <Duties duties={edit @party.duties}/>
  </section>
}

view Duties(edit duties: List<Duty>) {
  fn add() {
    @duties.push(Duty { job: "" })
    Window.focus("duty-{@duties.size}")
  }

  <h3>"Who's cleaning up?"</h3>
  <div class="duties">
    for i, duty in @duties key i {
      if i < parties.council_duties.size {
        <label class="duty">
          {duty.job} <input placeholder="Volunteer" value={edit @duties[i].volunteer}/>
        </label>
      } else {
        <div class="duty">
          <div>
            <RemoveButton label="Remove duty {i + 1}" on.remove={_ = @duties.remove(i)}/>
            <input
              id="duty-{i + 1}"
              aria-label="Duty {i + 1}"
              placeholder="What needs doing"
              value={edit @duties[i].job}
            />
          </div>
          <input
            aria-label="Volunteer for duty {i + 1}"
            placeholder="Volunteer"
            value={edit @duties[i].volunteer}
          />
        </div>
      }
    }
  </div>
  <div class="row"><button on.click={add()}><Icon name={icons.plus}/>"Add a duty"</button></div>
}
