import test_tabs { css, open_tab, role }
import ./rules/parties
import ./scenes { open_example }
import ./steps { figures, stamp }

with test_tabs

test "README.md's steps lead from an empty page to an application that's ready" {
  set_time_limit(120s)
  tab = open_tab("/")
  expect figures(tab) == "0 0 0"
  tab.click("Add a barricade")
  tab.click("On Wren Court")
  expect figures(tab) == "5 4 0"

  steps.set_time(tab, date: "2027-04-01")
  tab.type("Organizer", "Olive")
  tab.type("Phone or email", "555-0142")
  for duty in parties.council_duties { tab.type(duty.job, "Val") }

  steps.paste(
    tab,
    "Ada, 1 Wren Court\nAl, 1 wren ct\nBo, 2 Wren Court\nCy, 3 Wren Court\nMo, 14 Maple Street",
  )
  expect steps.results(tab) == ["Counts", "Same household", "Counts", "Counts", "Not affected"]
  expect figures(tab) == "5 4 3" and stamp(tab) == "Draft"

  expect steps.listed_doors(tab) == ["4: Not asked yet.", "5: Not asked yet."]
  expect not tab.is_disabled(steps.print_sheet)
  steps.sign_at(tab, steps.door("4 Wren Court"), "Di")
  expect figures(tab) == "5 4 4"
  expect stamp(tab) == "Ready to file" and tab.is_visible("Print the application")
}

test "the example is ready once two addresses are corrected and one more door signs" {
  set_time_limit(120s)
  tab = open_example()
  expect figures(tab) == "35 27 24"
  steps.sign(tab, "Uma", "4 Wren")
  for (name, address) in [("Milo Novak", "3 Maple Ct"), ("Zoë Laurent", "6 Mill Lane")] {
    steps.retype(tab, name, steps.address_field, address)
  }

  expect figures(tab) == "35 27 27"
  tab.click("Application")
  expect tab.texts(css(".stamp")) == ["Ready to file"]
}

test "starting over asks first, and then erases everything" {
  tab = open_example()
  for button in ["Cancel", "Erase"] {
    expect figures(tab) == "35 27 24"
    tab.click("More")
    tab.click("Start over")
    tab.click(button)
  }

  tab.reload()
  tab.click("Party")
  expect figures(tab) == "0 0 0" and tab.value("Organizer") == ""
}

test "Next leads through every part of the form, and each fits a phone" {
  tab = open_example(window: (360, 740))
  for title in ["Party", "Signatures", "Doors", "Application"] {
    expect not tab.overflows_horizontally(css("html"))
    tab.click("Next: {title}")
    expect tab.texts(css("[role=tab][aria-selected=true]")) == [title]
    expect tab.bounding_box(css("h1")).y > 0.0
  }

  expect not tab.overflows_horizontally(css("html"))
}

test "only the application is printed" {
  tab = open_tab("/")
  tab.click("Application")
  expect tab.is_visible("Before you file") and tab.is_visible("Block Party Permit")
  tab.set_printing(true)
  expect not tab.is_visible("Before you file") and not tab.is_visible("Block Party Permit")
  expect tab.is_visible(css(".stamp"))
}

test "dragging one of the example's barricades recalculates consent before it's dropped" {
  tab = open_example()
  tab.hover(steps.barricade(1))
  tab.pointer_down()

  // That frees 11A, 11B, 12 and 14 Maple Street and all of Wren Court, where only 4 hadn't signed.
  tab.hover(steps.spot("Maple Street, 10 m east of Wren Court"))
  expect figures(tab) == "26 20 16"
}

test "nothing panics under random use" {
  set_time_limit(120s)
  tab = open_example()
  tab.run_random_steps(60)
}
