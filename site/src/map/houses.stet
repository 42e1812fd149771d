import ../rules/closure { Impact }
import ../rules/geography { Home }
import ../rules/standings { Standing }
import ./plot

pub view Driveways(homes: [Home]) {
  for home in homes key home.address.text() {
    <polyline class="driveway" points={plot.line([home.lot, home.curb])}/>
  }
}

// A duplex is one house that's split down the middle.
table outline(unit: Str) -> Str {
  "A"  => "M0-20-22-7V16H0Z"
  "B"  => "M0-20 22-7V16H0Z"
  else => "M0-19 16-6V16H-16V-6Z"
}

table middle(unit: Str) -> Int {
  "A"  => -11
  "B"  => 11
  else => 0
}

// Without a standing, it gives away nothing of what the household has said.
pub view House(home: Home, impact: Impact, standing: Standing?, ...g) {
  address = home.address

  <g
    class="house"
    role="presentation"
    data-address={address.text()}
    data-impact={impact.name}
    data-tip={standing.map(it => "{address.text()}: {impact.label}. {it.label}.")}
    transform="translate({plot.x(home.lot)} {plot.y(home.lot)})"
    ...
  >
    <path class="walls" d={outline(address.unit)}/>
    if address.unit.is_empty() {
      <text y="9">"{address.number}"</text>
    } else {
      <text class="half" x={middle(address.unit)} y="1">"{address.number}"</text>
      <text class="half" x={middle(address.unit)} y="12">{address.unit}</text>
    }
    if standing is some(answer) and symbol(answer) is some(shape) {
      <g
        class="answer {answer.name}"
        transform="translate({if address.unit == "A" { -14 } else { 14 }} -15)"
      >
        <circle r="7.5"/>
        <path d={shape}/>
      </g>
    }
  </g>
}

// A tick, a cross or the hands of a clock.
table symbol(standing: Standing) -> Str? {
  :agreed                                     => "M-3.5 0-1 2.5 3.5-2.5"
  :refused                                    => "M-2.5-2.5l5 5m0-5-5 5"
  :not_home                                   => "M0-4V0L3 2"
  :to_sign_again or :not_asked or :not_needed => none
}
