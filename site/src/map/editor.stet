// The diagram, with an invisible layer over it that hears the pointer. The panels offer the
// same moves to a keyboard or a screen reader.
import extra/zoomable { Zoomable }
import widgets/toasts
import ../draft
import ../press
import ../rules/grid { Step }
import ../rules/larkfield { town }
import ../rules/wording
import ./diagram { Diagram }
import ./legend { Legend }
import ./plot

pub view Editor() {
  <section class="editor" aria-label="Map">
    <Zoomable label="Larkfield" most={4.0}>
      <div class="layers" on.pointermove={follow(event)}>
        <Diagram>
          <MainRoads/>
          for i, spot in larkfield.spots key i { <Spot spot={spot}/> }
        </Diagram>
        // These are HTML, since a finger on an SVG shape scrolls the page whatever its style says.
        for i, spot in draft.barricades key i {
          <div
            class="handle"
            role="presentation"
            class.upright={spot.from.y == spot.to.y}
            class.held={press.is_held}
            data-number={i + 1}
            style.left="{percent(plot.middle_x(spot), plot.width)}%"
            style.top="{percent(plot.middle_y(spot), plot.height)}%"
            on.pointerdown={grab(spot, event)}
            // This captures the pointer, so its moves and its release are heard wherever it goes.
            // The moves bubble up to the layers, which measure them against the whole map.
            on.pointermove={}
            on.pointerup={drop(event)}
            on.pointercancel={if press.is_held_by(event) { press.cancel() }}
            on.click={if press.is_tap() { draft.take_down(spot) }}
          ></div>
        }
      </div>
    </Zoomable>
    <Legend/>
  </section>
}

fn grab(spot: Step, pointer: PointerEvent) {
  // The frame would otherwise pan the map along with the barricade.
  pointer.stop_propagation()
  press.begin(spot, pointer)
}

fn follow(pointer: PointerEvent) {
  if press.is_steered_by(pointer) { press.steer(plot.nearest_spot(pointer), draft.barricades) }
}

fn drop(pointer: PointerEvent) {
  if press.release(pointer) is some(drag) { draft.move(drag.from, drag.to) }
}

fn percent(part: Int, whole: Int) -> F64 { 100.0 * F64(part) / F64(whole) }

view MainRoads() {
  for street in town.streets key street.name {
    if street.traffic != :main_road { continue }
    <polyline
      class="main-road"
      role="presentation"
      data-name={street.name}
      points={plot.line(street.points)}
      on.click={toasts.show("{street.name} has to stay open for the buses.")}
    />
  }
}

view Spot(spot: Step) {
  <g
    class="spot"
    role="presentation"
    class.gap={draft.gaps.has(spot)}
    data-place={wording.place(town, spot)}
    transform={plot.onto(spot)}
    on.click={draft.put_up(spot)}
  >
    <path class="reach" d={reach(spot)}/>
    <rect class="preview" x="-5" y="-20" width="10" height="40" rx="2"/>
  </g>
}

// A spot takes the taps on its own piece of road, which comes to a point in a junction.
fn reach(spot: Step) -> Text {
  back = if town.is_junction(spot.from) { -6 } else { -24 }
  ahead = if town.is_junction(spot.to) { 6 } else { 24 }
  "M-24 0 {back}-18H{ahead}L24 0 {ahead} 18H{back}Z"
}
