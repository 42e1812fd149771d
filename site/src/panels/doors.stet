// The doors that are still worth knocking on, street by street.
import icons { Icon }
import ../draft
import ../rules/consent { Tally }
import ../rules/geography { Address }
import ../rules/standings { Standing }
import ./doorstep
import ./print_button { PrintButton }

pub view Doors() {
  live refused = draft.tally.affected.keys().filter(address => draft.standing(address) == :refused)

  <section class="stack" tabindex="-1">
    <h2>"Doors worth knocking on"</h2>
    <p class="muted">{advice(draft.tally)}</p>
    <PrintButton/>
    <Marks/>
    for street, addresses in draft.doors_to_ask {
      <div class="street to-ask">
        <h3>{street}</h3>
        <div>
          for address in addresses key address.text() {
            <Door address={address} label={address.door()}/>
          }
        </div>
      </div>
    }
    if not @refused.is_empty() {
      <div class="street refused"><h3>"Said no"</h3><Answered addresses={@refused}/></div>
    }

    // A household can change its mind, and a keyboard can't reach its door on the map.
    if not draft.tally.agreed.is_empty() {
      <details>
        <summary>"Doors that have agreed"</summary>
        <Answered addresses={draft.tally.agreed.keys()}/>
      </details>
    }
  </section>
}

view Answered(addresses: [Address]) {
  <div>
    for address in addresses key address.text() { <Door address={address} label={address.text()}/> }
  </div>
}

fn advice(tally: Tally) -> Text {
  if tally.affected.is_empty() {
    return "Once your barricades affect some homes, their doors are listed here."
  }

  if tally.to_ask.is_empty() { return "Every affected household has given its answer." }
  if tally.is_met() {
    return "You don't need these, but they're affected, so it's kind to ask."
  }

  if not tally.is_within_reach() {
    return "Even if all of these signed, you'd be {tally.missing() - tally.to_ask.size} short."
  }

  "You need {tally.missing()} of the {tally.to_ask.size} left. Tap a door, here or on the map, to note its answer."
}

view Door(address: Address, label: Str) {
  impact = draft.impact_on(address)
  standing = draft.standing(address)

  <button
    class="door"
    aria-label={address.text()}
    data-impact={impact.name}
    data-tip="{impact.label}. {standing.label}."
    on.click={doorstep.open(address)}
  >
    {label}
    <Mark standing={standing}/>
  </button>
}

view Mark(standing: Standing) {
  if standing == :not_home { <Icon name={icons.clock}/> }
  if standing == :to_sign_again { <Icon name={icons.pen_line}/> }
}

// Explains the marks that the listed doors have.
view Marks() {
  <div class="marks">
    for standing in [Standing.to_sign_again, Standing.not_home] {
      if draft.tally.to_ask.keys().any(address => draft.standing(address) == standing) {
        <span><Mark standing={standing}/>{standing.label}</span>
      }
    }
  </div>
}
