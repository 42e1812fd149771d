import ./helpers { east_of, mouth_of_wren_court }
import ./larkfield { town }
import ./parties { Duty }

const today = Date { year: 2027, month: 5, day: 1 }

const complete = Party {
  organizer: "Ada",
  contact: "555-0142",
  date: Date { year: 2027, month: 6, day: 5 },
  closes: time.TimeOfDay.of(14, 0, 0),
  reopens: time.TimeOfDay.of(20, 0, 0),
  duties: parties.council_duties.map(duty => Duty { ..duty, volunteer: "Ben" }),
}

fn wren_court(signers: Int) -> Petition {
  var petition = Petition(barricades: [mouth_of_wren_court])
  for number in 1..=signers {
    petition.sign("Someone", "{number} Wren", complete.occasion())
  }

  petition
}

test "an application is ready with its last signature" {
  expect not review(town, wren_court(3), complete, today).is_ready()
  expect review(town, wren_court(4), complete, today).is_ready()
}

test "an application that closes nothing isn't ready, though it needs nobody's consent" {
  expect not review(town, Petition(barricades: [east_of(7, 7)]), complete, today).is_ready()
}

test "any missing detail holds an application back" {
  party = each(
    Party { ..complete, organizer: "" },
    Party { ..complete, contact: " " },
    Party { ..complete, date: today },
    Party { ..complete, reopens: none },
    Party { ..complete, duties: parties.council_duties },
  )

  expect not review(town, wren_court(5), party, today).is_ready()
}
