import widgets/dialog { AlertDialog }
import widgets/toasts
import ../draft
import ../rules/sheet
import ./occasions { SigningFor }

// Adds every signature in a list, or none of them if a line is incomplete.
pub view PasteDialog(on.close) {
  var text = ""
  var bad_line: Int? = none

  fn add() {
    lines = sheet.parse(@text) catch problem {
      @bad_line = problem.number
      return
    }

    added = draft.sign_all(lines, have_signed_again: false)
    toasts.show("Added {added.with_noun("signature", "signatures")}.")
    on.close()
  }

  <AlertDialog aria-label="Paste signatures" on.close={on.close()}>
    <h2>"Paste signatures"</h2>
    <SigningFor/>
    <form on.submit={add()}>
      <label>
        "A name and an address on each line"
        <textarea
          placeholder="Ada Okafor, 14 Maple St"
          style.min-height="9rem"
          value={edit @text}
          on.input={@bad_line = none}
        ></textarea>
      </label>
      if @bad_line is some(number) {
        <p class="danger" role="alert">"Line {number} needs a name, a comma and an address."</p>
      }
      <div class="row">
        <button class="primary" disabled={@text.is_blank()}>"Add them all"</button>
        <button type="button" on.click={on.close()}>"Cancel"</button>
      </div>
    </form>
  </AlertDialog>
}
