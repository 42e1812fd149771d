import ../details
import ../words/occasions

// Every form that adds a signature shows the time that it will be for.
pub view SigningFor() {
  if details.occasion is some(occasion) {
    <p class="signing-for">"Signing for " <strong>{occasions.describe(occasion)}</strong></p>
  } else {
    <p class="signing-for alert warning">
      "The party needs a date, and has to reopen after it closes. Until then, new signatures are undated and don't count."
    </p>
  }
}
