// The dialog for one household, which opens from the map or from the list of doors.
import locale
import widgets/dialog { Dialog }
import ../draft
import ../rules/geography { Address }
import ../rules/parties { is_filled }
import ../rules/petitions { Visit }
import ../rules/verdicts
import ./signing_for { SigningFor }

var shown: Address? = none

pub fn open(address: Address) { @shown = address }

fn close() { @shown = none }

pub view Doorstep() {
  address = @shown else return
  impact = draft.impact_on(address)
  signers = verdicts.signers(draft.entries, address)
  standing = draft.standing(address)

  <Dialog aria-label={address.text()} on.close={close()}>
    <div class="stack">
      <h2>{address.text()}</h2>
      <p>
        <span class="impact-label" data-impact={impact.name}>{impact.label}</span>
        " {impact.explanation}"
      </p>
      <p class="standing">
        <strong>"{standing.label}."</strong>
        if not signers.is_empty() { " Signed by {locale.list(signers)}." }
      </p>
      if standing != :not_needed { <SignHere address={address}/> }
      <div class="row">
        if standing != :not_needed { <Outcomes address={address}/> }
        <button class="ghost end" on.click={close()}>"Close"</button>
      </div>
    </div>
  </Dialog>
}

view SignHere(address: Address) {
  var name = ""

  fn sign() {
    draft.sign(@name, address.text())
    close()
  }

  <SigningFor/>
  <form class="sign-here" on.submit={sign()}>
    <label>"Who's signing?" <input autocomplete="off" value={edit @name}/></label>
    <button class="primary" disabled={not is_filled(@name)}>"Sign"</button>
  </form>
}

view Outcomes(address: Address) {
  fn note(visit: Visit?) {
    draft.note(address, visit)
    close()
  }

  standing = draft.standing(address)

  if standing != :agreed {
    <button on.click={note(:not_home)}>"Nobody's home"</button>
  }
  <button on.click={note(:refused)}>"They said no"</button>
  if standing == :refused { <button on.click={note(none)}>"Ask again"</button> }
}
