// Puts a party's date, its hours and any rain date into words, for the screen and for paper.
import locale
import time { TimeOfDay }
import ../rules/parties { Occasion }

pub fn describe(occasion: Occasion) -> Text {
  rain = occasion.rain_date.map(day => " (rain date {locale.date(day, :long)})") else ""
  "{date_and_hours(occasion)}{rain}"
}

pub fn date_and_hours(occasion: Occasion) -> Text {
  "{locale.date(occasion.date, :long)}, {hours(occasion.closes, occasion.reopens)}"
}

pub fn hours(closes: TimeOfDay, reopens: TimeOfDay) -> Text {
  "{locale.time(closes)} to {locale.time(reopens)}"
}
