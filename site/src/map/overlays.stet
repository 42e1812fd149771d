// What the barricades add to the streets.
import ../rules/closure { Stretch }
import ../rules/detours { Detour }
import ../rules/grid { Step }
import ./plot
import ./scenery

pub view PartyZone(stretch: Stretch) {
  <polyline class="party" points={end_to_end(stretch)}/>
}

// The closed road runs right up to each barricade, which is half a step past its last point.
fn end_to_end(stretch: Stretch) -> Text {
  var line = plot.line(stretch.points)
  if stretch.first_barricade is some(spot) {
    line = "{plot.middle_x(spot)},{plot.middle_y(spot)} {line}"
  }

  if stretch.last_barricade is some(spot) {
    line.add(" {plot.middle_x(spot)},{plot.middle_y(spot)}")
  }

  line
}

pub view Bunting(stretch: Stretch) {
  for step in grid.steps_along(stretch.points) key plot.onto(step) {
    <g class="bunting" transform={plot.onto(step)}>
      for flag in 0..4 {
        <path class="flag-{flag}" d="M{flag * 12 - 23}-14h10l-5 7ZM{13 - flag * 12} 14h10l-5-7Z"/>
      }
    </g>
  }
}

// Chevrons keep to the right, so that both directions of a detour can share a street. Each end of a
// step has one, unless a street's name is there.
pub view DetourTrail(detour: Detour) {
  <g class="detour">
    for step in grid.steps_along(detour.route) key plot.onto(step) {
      for (end, x) in [(step.from, -15), (step.to, 9)] key x {
        if scenery.has_name_at(end) { continue }
        <path d="M{x} 6.5l5 3.5-5 3.5" transform={plot.onto(step)}/>
      }
    }
  </g>
}

pub view NoEntrySign(lane: Step) {
  <g class="no-entry" transform="translate({plot.middle_x(lane)} {plot.middle_y(lane)})">
    <circle r="10"/>
    <path d="M-6 0H6"/>
  </g>
}

pub view Barricade(spot: Step, number: Int) {
  <g class="barricade" transform="translate({plot.middle_x(spot)} {plot.middle_y(spot)})">
    <g transform="rotate({plot.degrees(spot)})">
      <rect class="board" x="-6" y="-22" width="12" height="44" rx="2"/>
      <path
        class="stripes"
        d="M-5-21H5v2l-10 6ZM-5-8 5-14v7L-5-1ZM-5 7 5 1v7L-5 14ZM-5 19l10-6v8H-5Z"
      />
    </g>
    <circle r="8"/>
    <text y="4">"{number}"</text>
  </g>
}
