import ./map/diagram { Diagram }
import ./rules/closure
import ./rules/larkfield

view Page() {
  <main class="flow">
    <h1>"Block Party Permit"</h1>
    <Diagram closed={closure.find(larkfield.town, [])}/>
  </main>
}
