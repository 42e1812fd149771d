import ../draft
import ../rules/closure { Impact }
import ../rules/larkfield { town }

// The key to the diagram, which also counts the households of each color.
pub view Legend(shows_answers: Bool = true) {
  <ul class="legend" aria-label="Key">
    for impact in Impact.all {
      if impact == :unaffected { continue }
      <li class="impact" data-impact={impact.name}>
        <svg viewBox="-20 -22 40 40" aria-hidden="true">
          <path class="home" d="M0-19 16-6V16H-16V-6Z"/>
        </svg>
        "{impact.label} "
        <b>"{town.homes.count(home => draft.closed.impact_at(home.curb) == impact)}"</b>
      </li>
    }
    <li><RoadMark class="one-way" d="M4 10H15M11 6l4 4-4 4"/>"One way"</li>
    <li><RoadMark class="chevrons" d="M4 6l5 4-5 4M11 6l5 4-5 4"/>"Detour"</li>
    <li><Disc class="no-entry" d="M5 10H15"/>"No entry"</li>
    if shows_answers {
      <li><Disc class="agreed" d="M6 10l3 3 5-6"/>"Agreed"</li>
      <li><Disc class="refused" d="M6.5 6.5l7 7m0-7-7 7"/>"Said no"</li>
      <li><Disc class="not-home" d="M10 5V10L14 12.5"/>"Nobody was home"</li>
    }
  </ul>
}

view Disc(d: Str, ...svg) {
  <svg class="disc" viewBox="0 0 20 20" aria-hidden="true" ...>
    <circle cx="10" cy="10" r="9"/>
    <path d={d}/>
  </svg>
}

view RoadMark(...path) {
  <svg class="road" viewBox="0 0 20 20" aria-hidden="true">
    <rect width="20" height="20" rx="4"/>
    <path .../>
  </svg>
}
