import ../reset
import ../rules/consent

// Explains the page until there's something of the organizer's own to show.
pub view Welcome() {
  <aside class="card stack">
    <h2>"How a permit works"</h2>
    <ol>
      <li>
        <strong>"Close a street."</strong>
        " Every home that loses its way in or out by car is affected, even round the corner."
      </li>
      <li>
        <strong>"Ask the neighbors."</strong>
        " You need {consent.percent_required}% of those households, and each counts once."
      </li>
      <li>
        <strong>"Print the application."</strong>
        " Add your hours and your cleanup crew. The detour is worked out for you."
      </li>
    </ol>
    <button class="primary" on.click={reset.show_example()}>"Try an example"</button>
  </aside>
}
