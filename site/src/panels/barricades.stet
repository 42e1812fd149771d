// Lists the barricades, and does by keyboard all that the map does by pointer.
import icons { Icon }
import locale
import widgets/menus
import ../draft
import ../reset
import ../rules/geography { Street }
import ../rules/grid { Step }
import ../rules/larkfield { town }
import ../rules/wording
import ./remove_button { RemoveButton }
import ./welcome { Welcome }

pub view Barricades() {
  <section class="stack" tabindex="-1">
    <h2>"Where's the party?"</h2>
    <p class="muted">
      "Tap a street to put up a barricade. Drag it to move it, or tap it to take it down. "
      "Station Road and Harbor Road have to stay open for the buses."
    </p>
    <Findings/>
    if not draft.barricades.is_empty() {
      <ol class="list">
        for i, spot in draft.barricades key i { <BarricadeRow spot={spot} number={i + 1}/> }
      </ol>
    }
    <div class="row"><AddMenu/></div>
  </section>
  if not reset.has_work { <Welcome/> }
}

view Findings() {
  for i, stretch in draft.closed.stretches key i {
    <p class="alert success">"Closed: {wording.extent(town, stretch)}."</p>
  }
  if not draft.gaps.is_empty() {
    streets = Set.of(draft.gaps.map(gap => town.street_of(gap).name)).keys()
    <div class="alert warning gaps">
      <p>"The road between your barricades is still open to {locale.list(streets)}."</p>
      <button class="small" on.click={draft.fill_gaps()}>
        "Add {draft.gaps.size.with_noun("barricade", "barricades")}"
      </button>
    </div>
  } else if draft.closed.stretches.is_empty() and not draft.barricades.is_empty() {
    <p class="alert warning">
      "Nothing is closed yet. Put a barricade at every way into and out of the party."
    </p>
  }
}

view BarricadeRow(spot: Step, number: Int) {
  live street = town.street_of(spot)
  live choices = @street.steps().filter(step => step == spot or not draft.barricades.has(step))

  fn move_to(position: Str) {
    chosen = @choices.first_where(step => wording.position(town, step) == position) else return
    draft.move(spot, chosen)
  }

  <li>
    <span class="ordinal">"{number}"</span>
    <div>
      {@street.name}
      if draft.idle.has(spot) { <small>"Closes nothing yet"</small> }
    </div>
    <select
      aria-label="Place of barricade {number}"
      value={wording.position(town, spot)}
      on.change={move_to(value)}
    >
      for position in @choices.map(step => wording.position(town, step)) {
        <option value={position}>{position}</option>
      }
    </select>
    <RemoveButton label="Take down barricade {number}" on.remove={draft.take_down(spot)}/>
  </li>
}

fn first_free_spot(street: Street, barricades: [Step]) -> Step? {
  street.steps().first_where(step => not barricades.has(step))
}

view AddMenu() {
  <menus.Menu>
    view label() { <Icon name={icons.plus}/>"Add a barricade" }
    for street in town.streets key street.name {
      if street.traffic == :main_road { continue }
      spot = first_free_spot(street, draft.barricades) else continue
      <menus.MenuItem on.click={draft.put_up(spot)}>"On {street.name}"</menus.MenuItem>
    }
  </menus.Menu>
}
