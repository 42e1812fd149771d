// A nearly finished application, with the slips that a real petition has.
import time { Date, TimeOfDay }
import ./rules/geography { Address }
import ./rules/grid { Step, at }
import ./rules/parties { Duty, Occasion, Party }
import ./rules/pasting
import ./rules/petitions { Petition }

const signatures = """
  Ada Okafor, 14 Maple Street
  Ines Duarte, 11A Maple St
  Hugo Lindqvist, Apt B, 11 Maple
  Priya Raman, 12 Maple Street
  Walt Brennan, 13 Maple Street
  Noor Haddad, 16 Maple St.
  June Park, 17 Maple Street
  Theo Marsh, 18A Maple Street
  Carmen Ruiz, 20 Maple Street
  Otis Bell, 1 Wren Court
  Mei Tanaka, 2 Wren Ct
  Lars Vogel, 3 Wren Court
  Bea Whitlock, 5 Wren Court
  Sam Adeyemi, 1 Mill Lane
  Rosa Klein, 2 Mill Ln
  Dev Patel, 5 Mill Lane
  Tilda Frost, 1 Tanner Row
  Yusuf Demir, 2 Tanner Row
  Gwen Pryce, 4 Tanner Row
  Abe Stein, 1 Maple Court
  Lucia Ferri, 2 Maple Court
  Kofi Mensah, 5 Maple Court
  Nell Harper, 6 Maple Court
  Ravi Shah, 7 maple ct
  Emeka Okafor, 14 Maple St
  Flo Becker, 9 Birch Street
  Milo Novak, 3 Maple
  Zoë Laurent, 6 Mil Lane
  """

pub fn petition(occasion: Occasion?) -> Petition {
  var gathered = Petition(barricades: [
    Step { from: at(7, 7), to: at(8, 7) },
    Step { from: at(14, 7), to: at(15, 7) },
    Step { from: at(13, 6), to: at(13, 7) },
    Step { from: at(10, 7), to: at(10, 8) },
  ])

  lines = pasting.parse(signatures) catch _ { panic("every line above is complete") }
  for line in lines { gathered.sign(line.name, line.address, occasion) }
  gathered.note(Address { street: "Mill Lane", number: 4 }, :refused)
  gathered.note(Address { street: "Maple Street", number: 19 }, :not_home)
  gathered.note(Address { street: "Tanner Row", number: 3 }, :not_home)
  gathered
}

// The party is on a Saturday, about a month from now.
pub fn party(today: Date) -> Party {
  var duties = parties.council_duties + [Duty { job: "Wash off the chalk" }]
  for i, name in ["Priya Raman", "Walt Brennan", "Emeka Okafor", "June Park"] {
    duties[i].volunteer = name
  }

  Party {
    title: "Maple Street Potluck",
    organizer: "Ada Okafor",
    contact: "555-0142",
    date: today.monday().plus_days(4 * 7 + 5),
    closes: TimeOfDay.of(14, 0, 0),
    reopens: TimeOfDay.of(20, 0, 0),
    duties,
  }
}
