// The diagram, with an invisible layer over it that hears the pointer. The panels offer the
// same moves to a keyboard or a screen reader.
import extra/zoomable { Zoomable }
import widgets/toasts
import ../draft
import ../rules/grid { Step }
import ../rules/larkfield { town }
import ../rules/wording
import ./diagram { Diagram }
import ./legend { Legend }
import ./plot

// A hand slips as it taps, so a press isn't a drag until it gets this far from where it began.
const least_drag_pixels = 5.0

pub view Editor() {
  // The pointer that picked up the barricade. Any other finger is ignored.
  var holder: Int? = none

  // Where in the window the press began, until it becomes a drag.
  var pressed_at: (F64, F64)? = none

  // A drag ends with a click too, which mustn't take the barricade down.
  var is_tap = false

  fn grab(spot: Step, pointer: PointerEvent) {
    // The frame would otherwise pan the map along with the barricade.
    pointer.stop_propagation()
    @is_tap = pointer.button == 0 and not draft.is_dragging
    if @is_tap {
      @holder = pointer.id
      @pressed_at = (pointer.client_x, pointer.client_y)
      draft.pick_up(spot)
    }
  }

  fn is_holding(pointer: PointerEvent) -> Bool { draft.is_dragging and @holder == pointer.id }

  fn follow(pointer: PointerEvent) {
    if not is_holding(pointer) { return }
    if @pressed_at is some((x, y))
        and (pointer.client_x - x).hypot(pointer.client_y - y) < least_drag_pixels {
      return
    }

    @pressed_at = none
    if draft.drag_to(plot.nearest_spot(pointer)) { @is_tap = false }
  }

  fn release(pointer: PointerEvent) {
    if is_holding(pointer) { draft.drop() } else { @is_tap = false }
  }

  <section class="editor" aria-label="Map">
    <Zoomable label="Larkfield" most={4.0}>
      <div class="layers" on.pointermove={follow(event)}>
        <Diagram>
          <MainRoads/>
          for i, spot in larkfield.spots key i { <Spot spot={spot}/> }
        </Diagram>
        // These are HTML, since a finger on an SVG shape scrolls the page whatever its style says.
        for i, spot in draft.barricades key i {
          <div
            class="handle"
            role="presentation"
            class.upright={spot.from.y == spot.to.y}
            class.held={draft.is_dragging}
            data-number={i + 1}
            style.left="{percent(plot.middle_x(spot), plot.width)}%"
            style.top="{percent(plot.middle_y(spot), plot.height)}%"
            on.pointerdown={grab(spot, event)}
            on.pointermove={}
            on.pointerup={release(event)}
            on.pointercancel={if is_holding(event) { draft.cancel_drag() }}
            on.click={if @is_tap { draft.take_down(spot) }}
          ></div>
        }
      </div>
    </Zoomable>
    <Legend/>
  </section>
}

fn percent(part: Int, whole: Int) -> F64 { 100.0 * F64(part) / F64(whole) }

view MainRoads() {
  for street in town.streets key street.name {
    if street.traffic != :main_road { continue }
    <polyline
      class="main-road"
      role="presentation"
      data-name={street.name}
      points={plot.line(street.points)}
      on.click={toasts.show("{street.name} has to stay open for the buses.")}
    />
  }
}

view Spot(spot: Step) {
  <g
    class="spot"
    role="presentation"
    class.gap={draft.gaps.has(spot)}
    data-place={wording.place(town, spot)}
    transform={plot.onto(spot)}
    on.click={draft.put_up(spot)}
  >
    <path class="reach" d={reach(spot)}/>
    <rect class="preview" x="-5" y="-20" width="10" height="40" rx="2"/>
  </g>
}

// A spot takes the taps on its own piece of road, which comes to a point in a junction.
fn reach(spot: Step) -> Text {
  back = if town.is_junction(spot.from) { -6 } else { -24 }
  ahead = if town.is_junction(spot.to) { 6 } else { 24 }
  "M-24 0 {back}-18H{ahead}L24 0 {ahead} 18H{back}Z"
}
