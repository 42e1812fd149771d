import test_tabs { css, open_tab }
import ../rules/larkfield { town }
import ../scenes { four_have_signed, open_example, open_with_party, open_wren_court }
import ../steps { close_middle_of_maple, close_wren_court, figures, paste, put_up, stamp }

with test_tabs

test "an empty application is a draft, and leads to what it lacks" {
  tab = open_tab("/")
  tab.click("Application")
  expect tab.texts(css(".stamp")) == ["Draft"] and tab.count(css(".to-do")) == 7
  expect tab.texts(css(".to-do"))[..2] == [
    "A street is closed Barricade every way in and out.",
    "Every barricade closes something Close a street first.",
  ]
  tab.click("Cleanup is covered")
  expect tab.is_visible("Who's cleaning up?")
}

test "an empty application has a dash for each detail, and says what it doesn't have" {
  tab = open_tab("/")
  tab.click("Application")
  expect tab.texts(css(".paper h2")) == ["Block party"]
  expect tab.texts(css(".facts div")) == ["Organizer —", "Contact —", "Date —", "Street closed —"]
  expect tab.texts(css(".duties dd")) == ["—", "—", "—"]
  expect tab.texts(css(".paper section p")) == [
    "No street is closed yet.",
    "No through traffic has to be sent round.",
    "No household loses its way in or out by car.",
  ]
}

test "a finished application has what was entered, and is a draft again when the closure grows" {
  set_time_limit(120s)
  tab = open_tab("/")
  close_wren_court(tab)
  tab.click("Party")
  tab.type("Organizer", "Ada")
  tab.type("Phone or email", "555-0142")
  tab.type("Date", "2027-03-31")
  tab.type("Street closes", "14:00")
  tab.type("Street reopens", "20:30")
  tab.type("Collect trash and recycling", "Ben")
  tab.type("Sweep the street", "Cy")
  tab.type("Take down barricades and signs", "Di")
  paste(tab, "Ada, 1 Wren\nAl, 1 Wren\nBen, 2 Wren\nCy, 3 Wren\nDi, 5 Wren\nEd, 1 Birch")
  tab.click("Application")

  expect tab.texts(css(".stamp")) == ["Ready to file"] and tab.count(css(".to-do")) == 0
  expect tab.texts(css(".facts dd")) == ["Ada", "555-0142", "March 31, 2027", "2:00 PM to 8:30 PM"]
  expect tab.texts(css(".duties dd")) == ["Ben", "Cy", "Di"]
  expect tab.is_visible(
    "Agreed by 4 of 5 affected households. The council requires 75%, which is 4."
  )
  expect tab.texts(css("td:last-child"))
    == ["Signed by Ada and Al", "Signed by Ben", "Signed by Cy", "Not asked yet", "Signed by Di"]
  expect tab.is_visible("No through traffic has to be sent round.")

  tab.click("Barricades")
  tab.click(steps.spot("Mill Lane, 10 m north of Maple Street"))
  tab.click("Application")
  expect tab.texts(css(".stamp")) == ["Draft"]
  expect tab.texts(css(".to-do small")) == [
    "Barricade 2: Mill Lane, 10 m north of Maple Street. Finish its closure or take it down.",
    "5 more households have to agree.",
  ]
}

test "the application gives each barricade, the detours and every affected household" {
  tab = open_tab("/")
  close_middle_of_maple(tab)
  tab.click("Application")
  expect tab.texts(css(".closure p, .closure li")) == [
    "Maple Street, from 30 m west of Wren Court to 30 m east of Mill Lane.",
    "Maple Street, 30 m west of Wren Court",
    "Maple Street, 30 m east of Mill Lane",
    "Mill Lane, 10 m north of Maple Street",
    "Tanner Row, 10 m south of Maple Street",
  ]
  expect tab.texts(css(".detours h4, .detours p")) == [
    "Maple Street, eastbound (480 m)",
    "Maple Street, westbound (480 m)",
    "Post “No entry” on Mill Lane, south of Orchard Avenue. Drivers who turn in there have no way out.",
  ]
  expect tab.texts(css(".detours li")) == [
    "Follow Birch Street north for 120 m",
    "Follow Orchard Avenue east for 240 m",
    "Follow Orchard Avenue south for 120 m",
    "Detour ends on Orchard Avenue",
    "Follow Orchard Avenue south for 120 m",
    "Follow Harbor Road west for 240 m",
    "Follow Birch Street north for 120 m",
    "Rejoin Maple Street",
  ]
  effects = tab.texts(css("td:nth-child(2)"))
  expect effects.size == 35 and effects.count(effect => effect == "No way out") == 6
}

test "each household's row has its own effect and answer, and the rows add up to the total" {
  tab = open_example()
  tab.click("Application")
  rows = tab.texts(css(".consent tbody tr"))
  expect rows.has("14 Maple Street Inside the closure Signed by Ada Okafor and Emeka Okafor")
  expect rows.has("18A Maple Street Inside the closure Signed by Theo Marsh")
  expect rows.has("5 Wren Court Cut off Signed by Bea Whitlock")

  // Milo wrote “3 Maple” and Zoë wrote “6 Mil Lane”, so neither of those homes has signed yet.
  expect rows.filter(row => not row.contains("Signed by")) == [
    "15 Maple Street Inside the closure Not asked yet",
    "18B Maple Street Inside the closure Not asked yet",
    "19 Maple Street Inside the closure Nobody was home",
    "4 Wren Court Cut off Not asked yet",
    "3 Mill Lane No way out Not asked yet",
    "4 Mill Lane No way out Said no",
    "6 Mill Lane No way out Not asked yet",
    "3 Tanner Row No way in Nobody was home",
    "6 Tanner Row No way in Not asked yet",
    "3 Maple Court No way in Not asked yet",
    "4 Maple Court No way in Not asked yet",
  ]

  expect rows.size == 35
  expect tab.is_visible(
    "Agreed by 24 of 35 affected households. The council requires 75%, which is 27."
  )
}

test "the checklist names just the detail that's missing" {
  set_time_limit(120s)
  (field, check) = each(
    ("Organizer", "Someone's in charge"),
    ("Date", "The date is allowed"),
    ("Street reopens", "The hours are allowed"),
    ("Sweep the street", "Cleanup is covered"),
  )

  tab = open_example()
  tab.click("Party")
  tab.type(field, "")
  tab.click("Application")
  expect tab.texts(css(".to-do button")) == ["Neighbors agree", check]
}

test "a stray barricade keeps an application a draft until it's taken down" {
  set_time_limit(120s)
  tab = four_have_signed()
  expect stamp(tab) == "Ready to file"
  tab.click("Barricades")
  put_up(tab, ["Birch Street, 50 m south of Orchard Avenue"])
  expect figures(tab) == "5 4 4"
  expect stamp(tab) == "Draft" and tab.is_visible("Print a draft")
  expect tab.texts(css(".to-do button")) == ["Every barricade closes something"]
  expect tab.texts(css(".to-do small")) == [
    "Barricade 2: Birch Street, 50 m south of Orchard Avenue. Finish its closure or take it down.",
  ]

  tab.click("Every barricade closes something")
  tab.click("Take down barricade 2")
  expect stamp(tab) == "Ready to file" and tab.is_visible("Print the application")
  tab.click("Undo")
  expect stamp(tab) == "Draft"
}

test "barricades that close nothing are named until their closure is finished" {
  set_time_limit(120s)
  tab = four_have_signed()
  put_up(tab, ["Maple Street, 30 m west of Wren Court", "Maple Street, 30 m east of Mill Lane"])
  expect stamp(tab) == "Draft"
  expect tab.texts(css(".idle")) == [
    "Barricade 2: Maple Street, 30 m west of Wren Court.",
    "Barricade 3: Maple Street, 30 m east of Mill Lane.",
  ]
  expect tab.has_text(css("aside"), "For each, finish its closure or take it down.")

  tab.click("Barricades")
  tab.click("Add 2 barricades")
  expect figures(tab) == "35 27 4" and stamp(tab) == "Draft"
  expect tab.texts(css(".done")).has("Every barricade closes something")
  expect tab.texts(css(".to-do button")) == ["Neighbors agree"]
}

test "barricades that are needed far from a closure don't hold it back, and nor does an open road" {
  set_time_limit(120s)
  tab = open_with_party()
  put_up(tab, [
    "Orchard Avenue, 10 m west of Birch Street",
    "Orchard Avenue, 10 m east of Mill Lane",
    "Orchard Avenue, 50 m south of Maple Street",
    "Maple Street, 10 m east of Station Road",
    "Maple Street, 30 m east of Tanner Row",
    "Birch Street, 30 m south of Chapel Lane",
  ])
  expect tab.has_text(css(".gaps"), "The road between your barricades is still open")

  paste(tab, town.homes.map(home => "Neighbor, {home.address.text()}").join("\n"))
  expect figures(tab) == "82 62 82" and stamp(tab) == "Ready to file"

  tab.click("Barricades")
  put_up(tab, ["Chapel Lane, 10 m east of Station Road"])
  expect stamp(tab) == "Draft"
  expect tab.texts(css(".idle")) == ["Barricade 7: Chapel Lane, 10 m east of Station Road."]
}

test "while nothing is closed, the checklist names no barricade" {
  tab = open_tab("/")
  put_up(tab, ["Birch Street, 50 m south of Orchard Avenue"])
  expect stamp(tab) == "Draft"
  expect tab.texts(css(".to-do"))[1] == "Every barricade closes something Close a street first."
}

test "one name at every address is enough, and the application doesn't remark on it" {
  set_time_limit(120s)
  tab = open_wren_court()
  paste(tab, "Ada, 1 Wren\nAda, 2 Wren\nAda, 3 Wren\nAda, 4 Wren")
  expect tab.has_text(css("main"), "Same name at another address")
  expect figures(tab) == "5 4 4" and stamp(tab) == "Ready to file"
  expect not tab.has_text(css("main"), "Same name at another address")
}
