import test_tabs { css, open_tab }
import ./steps { days_from_now }

with test_tabs

test "hours that the council won't allow are explained" {
  tab = open_tab("/")
  tab.click("Party")
  tab.type("Street closes", "15:00")
  tab.type("Street reopens", "14:00")
  expect tab.texts(css("p.danger")) == ["The street has to reopen after it closes."]
  tab.type("Street reopens", "22:30")
  expect tab.has_text(css("p.danger"), "cleanup included")
  tab.type("Street reopens", "22:00")
  expect tab.count(css("p.danger")) == 0
}

test "a date that gave just enough notice doesn't on the next day" {
  tab = open_tab("/")
  tab.click("Party")
  tab.type("Date", days_from_now(14))
  expect tab.count(css("p.danger")) == 0
  test_tabs.wait(24h)
  expect tab.has_text(css("p.danger"), "The council needs 14 days' notice")
}

test "removing a duty leaves the one after it" {
  tab = open_tab("/")
  tab.click("Party")
  for i, job in ["Return the tables", "Wash off the chalk"] {
    tab.click("Add a duty")
    tab.type("Duty {i + 4}", job)
  }

  tab.click("Remove duty 4")
  expect tab.value("Duty 4") == "Wash off the chalk" and not tab.is_visible("Duty 5")
}

test "a half-filled form outlasts a reload, and two tabs keep each other's entries" {
  (first, second) = (open_tab("/"), open_tab("/"))
  first.click("Party")
  second.click("Party")
  first.type("Organizer", "Ada")
  second.type("Sweep the street", "Ben")
  first.reload()
  first.click("Party")
  expect first.value("Organizer") == "Ada" and first.value("Sweep the street") == "Ben"
}
