// The street diagram, with all that follows from the barricades drawn on it.
import ../draft
import ../panels/doorstep
import ../rules/larkfield { town }
import ./houses { Driveways, House }
import ./overlays
import ./plot
import ./scenery

// The children are drawn on top, in the diagram's own units.
pub view Diagram(shows_answers: Bool = true, children: view()) {
  <svg
    class="diagram"
    viewBox="0 0 {plot.width} {plot.height}"
    role="img"
    aria-label="Street diagram of Larkfield"
  >
    <scenery.Ground/>
    <Driveways homes={town.homes}/>
    <scenery.Roads/>
    for i, stretch in draft.closed.stretches key i { <overlays.PartyZone stretch={stretch}/> }
    for i, stretch in draft.closed.stretches key i { <overlays.Bunting stretch={stretch}/> }
    for i, detour in draft.detours key i { <overlays.DetourTrail detour={detour}/> }
    <scenery.Markings/>
    for home in town.homes key home.address.text() {
      <House
        home={home}
        impact={draft.closed.impact_at(home.curb)}
        standing={if shows_answers { draft.standing(home.address) } else { none }}
        on.click={doorstep.open(home.address)}
      />
    }
    for i, lane in draft.traps key i { <overlays.NoEntrySign lane={lane}/> }
    for i, spot in draft.barricades key i { <overlays.Barricade spot={spot} number={i + 1}/> }
    children()
  </svg>
}
