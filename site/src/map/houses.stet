import ../rules/closure { Impact }
import ../rules/geography { Home }
import ./plot

pub view Driveways(homes: [Home]) {
  for home in homes key home.address.text() {
    <polyline class="driveway" points={plot.line([home.lot, home.curb])}/>
  }
}

// A duplex is one house that's split down the middle.
table outline(unit: Str) -> Str {
  "A"  => "M0-20-22-7V16H0Z"
  "B"  => "M0-20 22-7V16H0Z"
  else => "M0-19 16-6V16H-16V-6Z"
}

table middle(unit: Str) -> Int {
  "A"  => -11
  "B"  => 11
  else => 0
}

pub view House(home: Home, impact: Impact) {
  address = home.address

  <g
    class="house"
    data-address={address.text()}
    data-impact={impact.name}
    transform="translate({plot.x(home.lot)} {plot.y(home.lot)})"
  >
    <path class="walls" d={outline(address.unit)}/>
    if address.unit.is_empty() {
      <text y="9">"{address.number}"</text>
    } else {
      <text class="half" x={middle(address.unit)} y="1">"{address.number}"</text>
      <text class="half" x={middle(address.unit)} y="12">{address.unit}</text>
    }
  </g>
}
