// Prints the petition sheet, or says what it lacks.
import icons { Icon }
import time { Date }
import ../details
import ../draft
import ../rules/permit { Lack }
import ../words/advice

pub view PrintButton() {
  <div class="print-sheet">
    <button disabled={not draft.sheet_lacks.is_empty()} on.click={Window.print()}>
      <Icon name={icons.printer}/>"Print a petition sheet"
    </button>
    for i, lack in draft.sheet_lacks key i {
      <p class="lack muted">{describe(lack, details.today)}</p>
    }
  </div>
}

fn describe(lack: Lack, today: Date) -> Text {
  match lack {
    :closed_street => "The sheet needs a closed street."
    :date(:missing) => "The sheet needs a date. Choose one on the Party tab."
    :date(problem) => "The sheet needs another date. {advice.on_date(problem, today)}"
    :rain_date(problems) =>
      "The sheet needs another rain date. {advice.on_rain_date(problems, today)}"
    :hours(:missing) => "The sheet needs the party's hours. Choose them on the Party tab."
    :hours(problem) => "The sheet needs other hours. {advice.on_hours(problem)}"
    :door => "The sheet needs a door to ask."
  }
}
