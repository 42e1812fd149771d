import widgets/dialog { AlertDialog }
import widgets/toasts
import ../draft
import ../rules/pasting
import ./signing_for { SigningFor }

// Adds the signatures in a list, or none of them if a line is incomplete.
pub view PasteDialog(on.close) {
  var text = ""
  var have_signed_again = false
  var bad_line: Int? = none

  fn add() {
    lines = pasting.parse(@text) catch problem {
      @bad_line = problem.number
      return
    }

    added = draft.sign_list(lines, @have_signed_again)
    toasts.show(outcome(added, left_out: lines.size - added))
    on.close()
  }

  <AlertDialog aria-label="Paste signatures" on.close={on.close()}>
    <h2>"Paste signatures"</h2>
    <SigningFor/>
    <form on.submit={add()}>
      <label>
        "A name and an address on each line"
        <textarea
          placeholder="Ada Okafor, 14 Maple St"
          style.min-height="9rem"
          value={edit @text}
          on.input={@bad_line = none}
        ></textarea>
      </label>
      if @bad_line is some(number) {
        <p class="danger" role="alert">"Line {number} needs a name, a comma and an address."</p>
      }
      <label>
        <input type="checkbox" checked={edit @have_signed_again}/>"These people have signed again"
      </label>
      <small class="muted">
        "Unless that's ticked, a line is left out if its name has already signed for its household."
      </small>
      <div class="row">
        <button class="primary" disabled={@text.is_blank()}>"Add them all"</button>
        <button type="button" on.click={on.close()}>"Cancel"</button>
      </div>
    </form>
  </AlertDialog>
}

fn outcome(added: Int, left_out: Int) -> Text {
  text = "Added {added.with_noun("signature", "signatures")}."
  if left_out == 0 { return text }
  "{text} Left out {left_out.with_noun("line", "lines")} that had been entered before."
}
