import test_tabs { css, open_tab }
import ../steps { figures }

with test_tabs

test "barricades can be added, moved and taken down without the map" {
  tab = open_tab("/")
  expect figures(tab) == "0 0 0" and tab.is_visible("No homes are affected yet.")
  tab.click("Add a barricade")
  tab.click("On Wren Court")
  expect figures(tab) == "5 4 0" and tab.is_visible("4 more households have to agree.")
  tab.type("Place of barricade 1", "50 m north of Maple Street")
  expect figures(tab) == "3 3 0"
  expect tab.is_visible("Closed: Wren Court, from 50 m north of Maple Street to its dead end.")
  tab.click("Take down barricade 1")
  expect figures(tab) == "0 0 0"
}

test "a closure that leaks says where, and can be finished with one press" {
  tab = open_tab("/")
  tab.click(steps.spot("Maple Street, 30 m west of Wren Court"))
  expect tab.has_text(css(".alert"), "Nothing is closed yet.")
    and tab.is_visible("Closes nothing yet")
  tab.click(steps.spot("Maple Street, 30 m east of Mill Lane"))
  expect tab.is_visible(
    "The road between your barricades is still open to Mill Lane and Tanner Row."
  )
  expect tab.count(css(".spot.gap")) == 2
  tab.click("Add 2 barricades")
  expect figures(tab) == "35 27 0" and not tab.is_visible("Closes nothing yet")
  expect tab.texts(css(".alert"))
    == ["Closed: Maple Street, from 30 m west of Wren Court to 30 m east of Mill Lane."]
}

test "a barricade that keeps cars from a closure further on isn't said to close nothing" {
  set_time_limit(120s)
  tab = open_tab("/")
  steps.put_up(tab, [
    "Orchard Avenue, 10 m west of Birch Street",
    "Orchard Avenue, 10 m east of Mill Lane",
    "Orchard Avenue, 50 m south of Maple Street",
    "Chapel Lane, 10 m east of Station Road",
    "Maple Street, 10 m east of Station Road",
    "Maple Street, 30 m east of Tanner Row",
  ])

  // Cars can still come up Birch Street from Harbor Road, and then down Mill Lane.
  expect tab.count(css(".alert.success")) == 0
  tab.click(steps.spot("Birch Street, 30 m south of Chapel Lane"))
  expect tab.count(css(".alert.success")) == 2
  expect tab.texts(css(".list li:last-child > div")) == ["Birch Street"]
}
