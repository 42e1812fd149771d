// Shows the date, the hours and any rain date that a signature is for.
import locale
import ../details
import ../rules/parties { Occasion }

pub fn describe(occasion: Occasion) -> Text {
  hours = "{locale.time(occasion.closes)} to {locale.time(occasion.reopens)}"
  rain = occasion.rain_date.map(day => " (rain date {locale.date(day, :long)})") else ""
  "{locale.date(occasion.date, :long)}, {hours}{rain}"
}

// Every form that adds a signature has this.
pub view SigningFor() {
  if details.occasion is some(occasion) {
    <p class="signing-for">"Signing for " <strong>{describe(occasion)}</strong></p>
  } else {
    <p class="signing-for alert warning">
      "The party needs a date, and has to reopen after it closes. Until then, new signatures are undated and don't count."
    </p>
  }
}
