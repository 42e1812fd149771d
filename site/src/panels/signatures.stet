// Takes signatures, and shows what became of each.
import fields
import icons { Icon }
import locale
import extra/data_table
import widgets/dialog { Dialog }
import ../details
import ../draft
import ../rules/addresses
import ../rules/larkfield { town }
import ../rules/petitions { Signature }
import ../rules/verdicts { Entry, Verdict }
import ../words/occasions
import ./paste { PasteDialog }
import ./remove_button { RemoveButton }
import ./signature_form { SignatureForm }
import ./signing_for { SigningFor }

pub view Signatures() {
  var is_pasting = false

  fn add(name: Str, address: Str) {
    draft.sign(name, address)
    Window.focus("new-name")
  }

  <section class="stack" tabindex="-1">
    <h2>"Who has signed?"</h2>
    <p class="muted">
      "Copy each line of your petition as it was written. A household counts once, and only while the barricades affect it and the party keeps to the time that it signed for."
    </p>
    <SigningFor/>
    <SignatureForm name_id="new-name" on.save={add(value.0, value.1)}>
      <button class="primary">"Add signature"</button>
      <button type="button" on.click={@is_pasting = true}>"Paste a list"</button>
    </SignatureForm>
    if @is_pasting { <PasteDialog on.close={@is_pasting = false}/> }
    if draft.entries.is_empty() {
      <p class="empty">"Nobody has signed yet."</p>
    } else {
      <Entries/>
    }
  </section>
}

// A row holds the address as it's shown, so that the search finds that.
data Row { signature: Signature, reading: Text, verdict: Verdict }
Row is fields.Fields

fn row_for(entry: Entry) -> Row {
  Row { signature: entry.signature, reading: reading(entry), verdict: entry.verdict }
}

view Entries() {
  var correcting: Signature? = none

  live columns = [
    data_table.column("signature.name", "Signature", cell_class: "wrap", also_shows: ["reading"]),
    data_table.column("verdict", "Result", searchable: false),
    data_table.actions_column("Actions", width: 88),
  ]

  // The newest comes first, so that its result is in sight of the form.
  live rows = draft.entries.reversed().map(entry => row_for(entry))
  live table = data_table.table(@rows, it => "{it.signature.id}", @columns)

  <data_table.Search table={@table} label="Find a name or an address"/>
  <data_table.Table table={@table} label="Signatures" cards={false}>
    view cell(entry, field) {
      match field {
        "verdict" => <Result row={entry}/>
        "actions" => <Actions
          signature={entry.signature}
          on.correct={@correcting = entry.signature}
        />
        else => <Signer row={entry}/>
      }
    }
  </data_table.Table>
  if draft.entries.size > 10 { <data_table.Footer table={@table}/> }
  if @correcting is some(signature) {
    <Correction signature={signature} on.close={@correcting = none}/>
  }
}

view Signer(row: Row) {
  <div class="signer">{row.signature.name}<small>{row.reading}</small></div>
  if draft.with_namesakes.has(row.signature) {
    <small class="namesake warning">"Same name at another address"</small>
  }
}

view Result(row: Row) {
  <span class="badge {tone(row.verdict)}">{row.verdict.label}</span>
  if row.verdict == :another_time and row.signature.signed_for is some(occasion) {
    <small class="signed-for">
      {occasions.describe(occasion)}
      if occasion.rain_date is none and details.party.rain_date is not none { " (no rain date)" }
    </small>
  }
}

table tone(verdict: Verdict) -> Literal {
  :counts                                 => "success"
  :same_household or :not_affected        => "neutral"
  :ambiguous or :undated or :another_time => "warning"
  :unknown or :withdrawn                  => "danger"
}

// The address as it was written, and what it was taken to mean.
fn reading(entry: Entry) -> Text {
  written = entry.signature.address
  meanings = addresses.candidates(town, written).map(it => it.text())
  if meanings.is_empty() or meanings == [written] { return written }
  "“{written}” → {locale.list(meanings, list_type: :disjunction)}"
}

view Actions(signature: Signature, on.correct) {
  <button class="ghost icon small" aria-label="Correct {signature.name}" on.click={on.correct()}>
    <Icon name={icons.pencil}/>
  </button>
  <RemoveButton label="Remove {signature.name}" on.remove={draft.strike(signature)}/>
}

view Correction(signature: Signature, on.close) {
  fn save(name: Str, address: Str) {
    draft.correct(signature, name, address)
    on.close()
  }

  <Dialog aria-label="Correct a signature" on.close={on.close()}>
    <h2>"Correct a signature"</h2>
    <SignatureForm
      initial_name={signature.name}
      initial_address={signature.address}
      on.save={save(value.0, value.1)}
    >
      <button class="primary">"Save"</button>
      <button type="button" on.click={on.close()}>"Cancel"</button>
    </SignatureForm>
  </Dialog>
}
