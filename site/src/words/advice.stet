// What the organizer is told to do about consent, the date and the hours. The panels and the
// application's checklist give the same advice.
import locale
import time { Date, TimeOfDay }
import ../rules/consent { Tally }
import ../rules/parties { DateProblem, HoursProblem, RainProblem }

pub fn on_consent(tally: Tally) -> Text {
  if tally.affected.is_empty() { return "No homes are affected yet." }
  if tally.is_met() { return "Enough households have agreed." }
  if not tally.is_within_reach() {
    return "Too many households have said no. Try moving the barricades."
  }

  "{tally.missing().with_noun("more household has", "more households have")} to agree."
}

pub fn on_date(problem: DateProblem, today: Date) -> Text {
  match problem {
    :missing | :too_soon => "The council needs {parties.least_notice_days} days' notice, so choose {locale.date(day_after(today, parties.least_notice_days))} or later."
    :too_far_off => "The council's calendar only runs to {locale.date(day_after(today, parties.most_notice_days))}."
  }
}

pub fn on_rain_date(problems: [RainProblem], today: Date) -> Text {
  last_day = locale.date(day_after(today, parties.most_notice_days), :long)
  sentences = problems.map(problem => match problem {
    :not_soon_after =>
      "The rain date has to be 1 to {parties.most_days_to_rain_date} days after the party."
    :too_far_off => "The rain date is too far off. The council's calendar only runs to {last_day}."
  })

  sentences.join(" ")
}

fn day_after(today: Date, days: Int) -> Date {
  today.plus_days(days) else panic("today is before the year 9999")
}

pub fn on_hours(problem: HoursProblem) -> Text {
  match problem {
    :missing | :in_quiet_hours => "Choose hours from {o_clock(parties.earliest_hour)} to {o_clock(parties.latest_hour)}, cleanup included."
    :backward => "The street has to reopen after it closes."
  }
}

fn o_clock(hour: time.Hour) -> Text { locale.time(TimeOfDay { hour, minute: 0, second: 0, ms: 0 }) }
