// The party's hours and cleanup duties, and the council's conditions for them.
import json { Json }
import time { Date, TimeOfDay }
import unicode

pub const least_notice_days = 14
pub const most_notice_days = 365
pub const most_days_to_rain_date = 14
pub const earliest_hour = 8
pub const latest_hour = 22

pub data Duty { job: Text, volunteer: Text = "" }

// These come first in every party's list, and the organizer may add more.
pub const council_duties: List<Duty> = [
  Duty { job: "Collect trash and recycling" },
  Duty { job: "Sweep the street" },
  Duty { job: "Take down barricades and signs" },
]

pub data Party {
  title: Text = "",
  organizer: Text = "",
  contact: Text = "",
  date: Date? = none,
  rain_date: Date? = none,
  closes: TimeOfDay? = none,
  reopens: TimeOfDay? = none,
  duties: List<Duty> = council_duties,
}

pub Party is Json

// A date, hours and any rain date, which is what a neighbor signs for.
pub data Occasion { date: Date, closes: TimeOfDay, reopens: TimeOfDay, rain_date: Date? = none }
  where closes < reopens

pub Occasion is Json

// The council's limits have no part in this, so a date that's too soon can still be signed for.
pub fn Party.occasion(self) -> Occasion? {
  claim (result is not none)
    == (@date is not none and @closes is some(start) and @reopens is some(end) and start < end)
  claim if result is some(it) {
    @date == it.date
      and @closes == it.closes
      and @reopens == it.reopens
      and @rain_date == it.rain_date
  }

  (date, closes, reopens) = (try @date, try @closes, try @reopens)
  if closes < reopens { Occasion { date, closes, reopens, rain_date: @rain_date } } else { none }
}

// The forms ask this of a signature, and so does a save before it opens.
pub fn is_filled(text: Str) -> Bool {
  claim if result { text != "" }

  not unicode.trim(text).is_empty()
}

pub fn Party.has_organizer(self) -> Bool { is_filled(@organizer) and is_filled(@contact) }

// The council has three duties, and any that the organizer adds need a volunteer too.
pub spec fn has_volunteers(duties: [Duty]) -> Bool {
  duties.size >= 3 and every duty in duties { is_filled(duty.job) and is_filled(duty.volunteer) }
}

pub fn Party.is_staffed(self) -> Bool {
  @duties.size >= council_duties.size
    and @duties.all(duty => is_filled(duty.job) and is_filled(duty.volunteer))
}

pub type DateProblem = missing | too_soon | too_far_off

pub fn Party.date_problem(self, today: Date) -> DateProblem? {
  claim (result is none)
    == (@date is some(day) and 14 <= day.day_number() - today.day_number() <= 365)

  notice = (@date else return :missing).day_number() - today.day_number()
  if notice < least_notice_days { return :too_soon }
  if notice > most_notice_days { return :too_far_off }
  none
}

pub type RainProblem = not_soon_after | too_far_off

// Each limit that the rain date misses. Until the party has a date, it can only be too far off.
pub fn Party.rain_problems(self, today: Date) -> List<RainProblem> {
  claim result.has(:not_soon_after)
    == (@rain_date is some(rain)
      and @date is some(day)
      and not (1 <= rain.day_number() - day.day_number() <= 14))
  claim result.has(:too_far_off)
    == (@rain_date is some(rain) and rain.day_number() - today.day_number() > 365)

  var problems = List<RainProblem>()
  rain = @rain_date?.day_number() else return problems
  if @date is some(day) and not (1 <= rain - day.day_number() <= most_days_to_rain_date) {
    problems.push(:not_soon_after)
  }

  if rain - today.day_number() > most_notice_days { problems.push(:too_far_off) }
  problems
}

pub type HoursProblem = missing | backward | in_quiet_hours

const ms_per_hour = 3_600_000

pub fn Party.hours_problem(self) -> HoursProblem? {
  claim (result is none)
    == (@closes is some(start)
      and @reopens is some(end)
      and 8 * ms_per_hour
        <= start.ms_since_midnight()
        < end.ms_since_midnight()
        <= 22 * ms_per_hour)

  from = @closes?.ms_since_midnight() else return :missing
  to = @reopens?.ms_since_midnight() else return :missing
  if min(from, to) < earliest_hour * ms_per_hour or max(from, to) > latest_hour * ms_per_hour {
    return :in_quiet_hours
  }

  if to <= from { :backward } else { none }
}
