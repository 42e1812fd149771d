// How consent stands, with a square for each affected household.
import ../draft
import ../rules/consent { Tally }

pub view Meter() {
  tally = draft.tally

  <section
    class="meter card"
    class.met={tally.required > 0 and tally.is_met()}
    aria-label="Consent"
  >
    <dl>
      <div><dt>"Households affected"</dt><dd>"{tally.affected.size}"</dd></div>
      <div><dt>"Must agree ({consent.percent_required}%)"</dt><dd>"{tally.required}"</dd></div>
      <div><dt>"Have agreed"</dt><dd>"{tally.agreed.size}"</dd></div>
    </dl>
    <div class="squares" aria-hidden="true">
      for i in 0..tally.affected.size {
        <span
          class.agreed={i < tally.agreed.size}
          class.refused={i >= tally.affected.size - tally.refusals()}
          class.goal={i + 1 == tally.required}
        ></span>
      }
    </div>
    <p role="status">{summary(tally)}</p>
  </section>
}

pub fn summary(tally: Tally) -> Text {
  if tally.affected.is_empty() { return "No homes are affected yet." }
  if tally.is_met() { return "Enough households have agreed." }
  if not tally.is_within_reach() {
    return "Too many households have said no. Try moving the barricades."
  }

  "{tally.missing().with_noun("more household has", "more households have")} to agree."
}
