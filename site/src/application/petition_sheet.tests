import test_tabs { BrowserTab, css, open_tab, role }
import ../scenes { four_lines, open_example, open_wren_court }
import ../steps { close_wren_court, figures, print_sheet, printed, set_rain_date, set_time }

with test_tabs

const example_rows: List<Text> = [
  "15 Maple Street Inside the closure",
  "18B Maple Street Inside the closure",
  "19 Maple Street Inside the closure",
  "4 Wren Court Cut off",
  "3 Mill Lane No way out",
  "6 Mill Lane No way out",
  "3 Tanner Row No way in",
  "6 Tanner Row No way in",
  "3 Maple Court No way in",
  "4 Maple Court No way in",
]

test "the sheet gives the party, the closure and a row for each door, and nothing else is printed" {
  set_time_limit(120s)
  tab = open_example()
  expect figures(tab) == "35 27 24" and printed(tab, "tbody tr") == example_rows
  expect not tab.is_visible("Maple Street Potluck")

  tab.set_printing(true)
  expect tab.texts(css("h2, dd, p, th")) == [
    "Petition to close a street",
    "Maple Street Potluck",
    "Ada Okafor",
    "555-0142",
    "April 3, 2027",
    "2:00 PM to 8:00 PM",
    "Closed: Maple Street, from 30 m west of Wren Court to 30 m east of Mill Lane.",
    "By signing, I agree to this closure on this date, within these hours.",
    "Address",
    "Effect",
    "Name",
    "Signature",
  ]
  expect tab.texts(css(".running-head")) == [
    "Maple Street Potluck April 3, 2027, 2:00 PM to 8:00 PM "
      + "By signing, I agree to this closure on this date, within these hours.",
  ]
  expect tab.texts(css("body")) == tab.texts(css(".petition-sheet"))
  expect tab.count(css(".petition-sheet .house")) == 89
    and tab.count(css(".petition-sheet .barricade")) == 4
}

test "the sheet shows nobody's answer" {
  set_time_limit(120s)
  tab = open_example()
  tab.click("Doors")
  expect tab.count(css(".answer")) == 24 + 1 + 2
  tab.set_printing(true)
  expect tab.count(css(".petition-sheet :is(.answer, .agreed, .refused, .not-home, [data-tip])"))
    == 0

  // Neither a new signature nor a new note shows, while the doors to ask are the same.
  before = tab.texts(css("body"))
  tab.set_printing(false)
  steps.sign(tab, "Uma", "9 Birch Street")
  steps.answer(tab, steps.door("15 Maple Street"), "Nobody's home")
  expect printed(tab, "body") == before
}

test "a later date puts every door on the sheet, except the one that said no" {
  set_time_limit(120s)
  tab = open_example()
  set_time(tab, date: "2027-04-10")
  expect figures(tab) == "35 27 0" and tab.is_visible("24 households need to sign again.")
  rows = printed(tab, "tbody tr")
  expect rows.size == 34 and not rows.any(row => row.starts_with("4 Mill Lane"))
  expect rows.map(row => Text(row.cut(' ').0)) == tab.texts(css(".to-ask .door"))
  expect not printed(tab, "body")[0].contains("sign again")

  tab.click("Application")
  tab.set_printing(true)
  expect tab.texts(css("body")) == tab.texts(css(".paper")) and tab.is_visible(css(".stamp"))
}

test "moving a barricade voids no signature, and adds the new doors to the sheet" {
  set_time_limit(120s)
  tab = open_example()
  tab.type("Place of barricade 2", "30 m west of Orchard Avenue")
  expect figures(tab) == "37 28 24"
  added: List<Text> = ["21 Maple Street Inside the closure", "22 Maple Street Inside the closure"]
  expect printed(tab, "tbody tr") == example_rows[..3] + added + example_rows[3..]
}

fn lacks(tab: BrowserTab) -> List<Text> {
  tab.click(role(:tab, "Doors"))
  found = tab.texts(css(".lack"))
  expect tab.is_disabled(print_sheet) == (found.size > 0)
  found
}

test "without a date there's no sheet, and the page asks for one" {
  set_time_limit(120s)
  tab = open_example()
  set_time(tab, date: "")
  expect lacks(tab) == ["The sheet needs a date. Choose one on the Party tab."]
  tab.set_printing(true)
  expect tab.count(css(".petition-sheet")) == 0
}

test "the page says all that the sheet lacks" {
  set_time_limit(120s)
  tab = open_tab("/")
  expect lacks(tab) == [
    "The sheet needs a closed street.",
    "The sheet needs a date. Choose one on the Party tab.",
    "The sheet needs the party's hours. Choose them on the Party tab.",
    "The sheet needs a door to ask.",
  ]

  close_wren_court(tab)
  set_time(tab, date: "2027-03-14", reopens: "22:01")
  expect lacks(tab) == [
    "The sheet needs another date. The council needs 14 days' notice, so choose Mar 15, 2027 or later.",
    "The sheet needs other hours. Choose hours from 8:00 AM to 10:00 PM, cleanup included.",
  ]

  set_time(tab)
  expect lacks(tab).is_empty()
  steps.paste(tab, "A, 1 Wren\nB, 2 Wren\nC, 3 Wren\nD, 4 Wren\nE, 5 Wren")
  expect lacks(tab) == ["The sheet needs a door to ask."]
}

test "there's no sheet while the rain date is outside its limits" {
  set_time_limit(120s)
  tab = open_wren_court()
  set_rain_date(tab, "2027-04-18")
  expect lacks(tab)
    == ["The sheet needs another rain date. The rain date has to be 1 to 14 days after the party."]
  expect tab.count(css(".petition-sheet")) == 0

  set_rain_date(tab, "2027-04-17")
  expect lacks(tab).is_empty() and printed(tab, "tbody tr").size == 5
}

test "the application and the sheet give the rain date, also after a reload" {
  set_time_limit(120s)
  tab = open_wren_court()
  set_rain_date(tab, "2027-04-10")
  steps.paste(tab, four_lines)
  when: List<Text> = [
    "Date April 3, 2027",
    "Rain date April 10, 2027",
    "Street closed 2:00 PM to 8:00 PM",
  ]

  for _ in 0..2 {
    expect figures(tab) == "5 4 4" and steps.stamp(tab) == "Ready to file"
    expect tab.texts(css(".facts div"))[2..] == when
    expect tab.texts(css(".closure p"))[1..]
      == ["If it rains, the street will be closed on April 10, 2027 instead, for the same hours."]
    expect printed(tab, ".facts div")[2..] == when
    expect printed(tab, "tbody tr") == ["5 Wren Court Inside the closure"]
    tab.reload()
  }
}

test "the example has no rain date, so neither the application nor the sheet mentions rain" {
  set_time_limit(120s)
  tab = open_tab("/")
  set_rain_date(tab, "2027-04-10")
  tab.click("Application")
  expect steps.mentions_rain(tab.texts(css(".paper")))

  for button in ["More", "Show an example", "Erase", "Party"] { tab.click(button) }
  expect figures(tab) == "35 27 24" and tab.value("Rain date") == ""
  expect not steps.mentions_rain(printed(tab, "body"))
  tab.click("Application")
  expect not steps.mentions_rain(tab.texts(css(".paper")))
}

test "the pledge covers the rain date, for as long as there is one" {
  set_time_limit(120s)
  tab = open_example()
  for (rain_date, days) in [
    ("2027-04-10", "this date, or on the rain date instead"),
    ("", "this date"),
  ] {
    set_rain_date(tab, rain_date)
    sentence = "By signing, I agree to this closure on {days}, within these hours."
    expect printed(tab, ".pledge") == [sentence]
    expect printed(tab, ".running-head")[0].ends_with(sentence)
  }
}

test "a date that's too far off and hours that run backward date no signature, and get no sheet" {
  set_time_limit(120s)
  tab = open_wren_court()
  set_time(tab, date: "2028-03-01", closes: "20:00", reopens: "14:00")
  steps.paste(tab, "Ada, 1 Wren Court")
  expect tab.texts(css(".undated"))
    == ["1 signature has no date. Give the party its date and hours first."]
  expect tab.count(css(".undated button")) == 0
  expect lacks(tab) == [
    "The sheet needs another date. The council's calendar only runs to Feb 29, 2028.",
    "The sheet needs other hours. The street has to reopen after it closes.",
  ]
  expect steps.stamp(tab) == "Draft"
  expect tab.texts(css(".facts div")).last() == "Street closed 8:00 PM to 2:00 PM"
}
