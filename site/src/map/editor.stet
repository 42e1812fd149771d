// The diagram, with an invisible layer over it that hears the pointer.
import extra/zoomable { Zoomable }
import ../draft
import ../rules/grid { Step }
import ../rules/larkfield { town }
import ../rules/wording
import ./diagram { Diagram }
import ./legend { Legend }
import ./plot

pub view Editor() {
  <section class="editor" aria-label="Map">
    <Zoomable label="Larkfield" most={4.0}>
      <Diagram>
        for i, spot in larkfield.spots key i { <Spot spot={spot}/> }
        for i, spot in draft.barricades key i { <Handle spot={spot} number={i + 1}/> }
      </Diagram>
    </Zoomable>
    <Legend/>
  </section>
}

view Spot(spot: Step) {
  <g
    class="spot"
    data-place="{town.street_of(spot).name}, {wording.position(town, spot)}"
    transform={plot.onto(spot)}
    on.click={draft.put_up(spot)}
  >
    <path class="reach" d={reach(spot)}/>
    <rect class="preview" x="-5" y="-20" width="10" height="40" rx="2"/>
  </g>
}

// A spot takes the taps on its own piece of road, which comes to a point in a junction.
fn reach(spot: Step) -> Text {
  back = if town.is_junction(spot.from) { -6 } else { -24 }
  ahead = if town.is_junction(spot.to) { 6 } else { 24 }
  "M-24 0 {back}-18H{ahead}L24 0 {ahead} 18H{back}Z"
}

view Handle(spot: Step, number: Int) {
  <rect
    class="handle"
    data-number={number}
    x="-16"
    y="-24"
    width="32"
    height="48"
    transform={plot.onto(spot)}
    on.click={draft.take_down(spot)}
  />
}
