fn hours(closes: Str, reopens: Str) -> HoursProblem? {
  Party { closes: TimeOfDay.parse(closes), reopens: TimeOfDay.parse(reopens) }.hours_problem()
}

test "a street may be closed from eight in the morning until ten at night" {
  expect hours("08:00", "22:00") is none
  expect hours("07:59", "12:00") == :in_quiet_hours and hours("12:00", "22:01") == :in_quiet_hours
  expect hours("20:00", "01:00") == :in_quiet_hours
  expect hours("15:00", "15:00") == :backward and hours("15:00", "") == :missing
}

fn notice(date: Str) -> DateProblem? {
  Party { date: Date.parse(date) }.date_problem(Date { year: 2027, month: 5, day: 25 })
}

test "the council needs from two weeks' to a year's notice" {
  expect notice("2027-06-08") is none and notice("2028-05-24") is none
  expect notice("2027-06-07") == :too_soon and notice("0027-06-08") == :too_soon
  expect notice("2028-05-25") == :too_far_off and notice("") == :missing
}

// The last day on the council's calendar is February 29, 2028.
fn rain_limits_missed(date: Str, rain_date: Str) -> List<RainProblem> {
  party = Party { date: Date.parse(date), rain_date: Date.parse(rain_date) }
  party.rain_problems(Date { year: 2027, month: 3, day: 1 })
}

test rain_limits_missed {
  "2027-04-03", ""           => []
  "2027-04-03", "2027-04-04" => []
  "2027-04-03", "2027-04-17" => []
  "2027-12-25", "2028-01-08" => []
  "2027-04-03", "2027-04-18" => [:not_soon_after]
  "2027-04-03", "2027-04-03" => [:not_soon_after]
  "2027-04-03", "0002-04-10" => [:not_soon_after]
  "2028-02-26", "2028-02-29" => []
  "2028-02-26", "2028-03-01" => [:too_far_off]
  "2027-04-03", "9999-12-31" => [:not_soon_after, :too_far_off]
  "", "2027-04-10"           => []
  "", "2028-03-01"           => [:too_far_off]
}

test "every duty needs a volunteer" {
  var party = Party { duties: council_duties.map(duty => Duty { ..duty, volunteer: "Ada" }) }
  expect party.is_staffed()
  party.duties.push(Duty { job: "Return the tables", volunteer: "\u{a0}" })
  expect not party.is_staffed() and not Party { duties: [] }.is_staffed()
}

test is_filled {
  ""                    => false
  " \t\n\u{a0}\u{3000}" => false
  "A"                   => true
  " 李 "                => true
  "555-0142"            => true
}

fn can_be_signed_for(date: Str, closes: Str, reopens: Str) -> Bool {
  Party {
    date: Date.parse(date),
    closes: TimeOfDay.parse(closes),
    reopens: TimeOfDay.parse(reopens),
  }.occasion() is not none
}

test can_be_signed_for {
  "2027-04-03", "14:00", "14:01" => true
  "1999-04-03", "02:00", "23:00" => true
  "", "14:00", "20:00"           => false
  "2027-04-03", "", "20:00"      => false
  "2027-04-03", "14:00", ""      => false
  "2027-04-03", "14:00", "14:00" => false
  "2027-04-03", "20:00", "14:00" => false
}
