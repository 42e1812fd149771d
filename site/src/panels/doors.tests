import test_tabs { BrowserTab, css, open_tab }
import ../scenes { open_example, open_with_party, open_wren_court }
import ../steps { answer, close_middle_of_maple, close_wren_court, door, figures, house }

with test_tabs

fn streets_and_doors(tab: BrowserTab) -> Text {
  tab.texts(css(".to-ask h3, .to-ask .door")).join(" ")
}

test "every affected door that hasn't signed is listed under its street" {
  tab = open_with_party()
  close_middle_of_maple(tab)
  steps.sign(tab, "Ada", "11b maple")
  tab.click("Doors")
  expect streets_and_doors(tab)
    == "Maple Street 11A 12 13 14 15 16 17 18A 18B 19 20 Wren Court 1 2 3 4 5 "
      + "Mill Lane 1 2 3 4 5 6 Tanner Row 1 2 3 4 6 Maple Court 1 2 3 4 5 6 7"
  expect tab.has_text(css("main"), "You need 26 of the 34 left.")
}

test "a yes or a no takes a door off the list, and each answer is marked on the map" {
  tab = open_wren_court()
  tab.click("Doors")
  tab.click(house("1 Wren Court"))
  expect tab.is_disabled("Sign")
  tab.type("Who's signing?", "Ada")
  tab.click("Sign")
  answer(tab, door("2 Wren Court"), "They said no")
  answer(tab, door("3 Wren Court"), "Nobody's home")
  expect streets_and_doors(tab) == "Wren Court 3 4 5" and figures(tab) == "5 4 1"
  expect tab.count(css(".answer")) == 3 and tab.count(css(".squares .refused")) == 1
  for i, mark in ["agreed", "refused", "not_home"] {
    expect tab.count(css("[data-address='{i + 1} Wren Court'] .{mark}")) == 1
  }
}

test "the page says when consent is out of reach, until someone is asked again" {
  tab = open_tab("/")
  close_wren_court(tab)
  answer(tab, door("1 Wren Court"), "They said no")
  answer(tab, door("2 Wren Court"), "They said no")
  expect tab.is_visible("Even if all of these signed, you'd be 1 short.")
  expect tab.is_visible("Too many households have said no. Try moving the barricades.")
  answer(tab, door("2 Wren Court"), "Ask again")
  expect streets_and_doors(tab) == "Wren Court 2 3 4 5"
    and tab.is_visible("4 more households have to agree.")
}

test "a home that isn't affected isn't asked to sign" {
  tab = open_tab("/")
  close_wren_court(tab)
  tab.click(house("14 Maple Street"))
  expect tab.is_visible("Its consent isn't needed.") and not tab.is_visible("Sign")
}

test "a door says why it's affected and who has signed there" {
  tab = open_example()
  tab.click(house("2 Mill Lane"))
  expect tab.texts(css("dialog p")) == [
    "No way out Cars can arrive, but one-way streets give them no way to leave.",
    "Agreed. Signed by Rosa Klein.",
    "Signing for April 3, 2027, 2:00 PM to 8:00 PM",
  ]
}

test "a door that has agreed can say no from the list, and one that has said no can say it again" {
  set_time_limit(120s)
  tab = open_wren_court()
  steps.sign(tab, "Ada", "1 Wren")
  tab.click("Doors")
  tab.click(css("summary", text: "Doors that have agreed"))
  tab.click(door("1 Wren Court"))
  expect tab.texts(css("dialog .row button")) == ["They said no", "Close"]
  tab.click("They said no")
  expect figures(tab) == "5 4 0" and tab.texts(css(".refused .door")) == ["1 Wren Court"]
  tab.click(door("1 Wren Court"))
  expect tab.texts(css("dialog .row button"))
    == ["Nobody's home", "They said no", "Ask again", "Close"]
}

test "the advice says when there are no doors yet, when none is needed and when none is left" {
  set_time_limit(120s)
  tab = open_with_party()
  tab.click("Doors")
  expect tab.is_visible("Once your barricades affect some homes, their doors are listed here.")

  close_wren_court(tab)
  steps.paste(tab, scenes.four_lines)
  tab.click("Doors")
  expect tab.is_visible("You don't need these, but they're affected, so it's kind to ask.")

  answer(tab, door("5 Wren Court"), "They said no")
  expect tab.is_visible("Every affected household has given its answer.")
  expect steps.stamp(tab) == "Ready to file"
}
