// The street diagram, with all that follows from the barricades drawn on it.
import ../rules/closure { Closure }
import ../rules/larkfield { town }
import ./houses { Driveways, House }
import ./plot
import ./scenery

pub view Diagram(closed: Closure) {
  <svg
    class="diagram"
    viewBox="0 0 {plot.width} {plot.height}"
    role="img"
    aria-label="Street diagram of Larkfield"
  >
    <scenery.Ground/>
    <Driveways homes={town.homes}/>
    <scenery.Roads/>
    <scenery.Markings/>
    for home in town.homes key home.address.text() {
      <House home={home} impact={closed.impact_at(home.curb)}/>
    }
  </svg>
}
