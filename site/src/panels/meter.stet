// How consent stands, with a square for each affected household.
import ../details
import ../draft
import ../rules/consent
import ../words/advice
import ../words/occasions

pub view Meter() {
  tally = draft.tally

  <section
    class="meter card"
    class.met={tally.required > 0 and tally.is_met()}
    aria-label="Consent"
  >
    <dl>
      <div><dt>"Households affected"</dt><dd>"{tally.affected.size}"</dd></div>
      <div><dt>"Must agree ({consent.percent_required}%)"</dt><dd>"{tally.required}"</dd></div>
      <div><dt>"Have agreed"</dt><dd>"{tally.agreed.size}"</dd></div>
    </dl>
    <div class="squares" aria-hidden="true">
      for i in 0..tally.affected.size {
        <span
          class.agreed={i < tally.agreed.size}
          class.refused={i >= tally.affected.size - tally.refusals()}
          class.goal={i + 1 == tally.required}
        ></span>
      }
    </div>
    <p role="status">{advice.on_consent(tally)}</p>
    <Undated/>
  </section>
}

view Undated() {
  live count = draft.petition.signatures.count(it => it.signed_for is none)

  if @count == 0 { return }
  <div class="undated">
    <p>
      "{@count.with_noun("signature has", "signatures have")} no date. "
      if details.occasion is some(occasion) {
        "The party is on {occasions.describe(occasion)}."
      } else {
        "Give the party its date and hours first."
      }
    </p>
    if details.occasion is some(occasion) {
      <button class="small" on.click={draft.date_undated(occasion)}>
        "These were signed for this date and these hours"
      </button>
    }
  </div>
}
