import test_tabs { BrowserTab, css, open_tab, role }
import ./scenes { open_with_party }
import ./steps { set_rain_date, set_time, stamp }

with test_tabs

test "hours that the council won't allow are explained" {
  tab = open_tab("/")
  tab.click("Party")
  tab.type("Street closes", "15:00")
  tab.type("Street reopens", "14:00")
  expect tab.texts(css("p.danger")) == ["The street has to reopen after it closes."]
  tab.type("Street reopens", "22:30")
  expect tab.has_text(css("p.danger"), "cleanup included")
  tab.type("Street reopens", "22:00")
  expect tab.count(css("p.danger")) == 0
}

test "a date that gave just enough notice doesn't on the next day" {
  tab = open_tab("/")
  tab.click("Party")
  tab.type("Date", "2027-03-15")
  expect tab.count(css("p.danger")) == 0
  test_tabs.wait(24h)
  expect tab.has_text(css("p.danger"), "The council needs 14 days' notice")
}

test "a half-filled form outlasts a reload, and two tabs keep each other's entries" {
  (first, second) = (open_tab("/"), open_tab("/"))
  first.click("Party")
  second.click("Party")
  first.type("Organizer", "Ada")
  second.type("Sweep the street", "Ben")
  first.reload()
  first.click("Party")
  expect first.value("Organizer") == "Ada" and first.value("Sweep the street") == "Ben"
}

// This affects no home, so it needs no signatures.
fn close_the_empty_corner() -> BrowserTab {
  tab = open_with_party()
  steps.put_up(tab, [10, 30].map(meters => "Maple Street, {meters} m east of Station Road"))
  tab
}

fn expect_ready(tab: BrowserTab) {
  expect tab.count(css("p.danger")) == 0
  expect stamp(tab) == "Ready to file" and tab.count(css(".to-do")) == 0
}

// The Party tab is open, and the checklist gives the same advice.
fn expect_draft(tab: BrowserTab, advice: [Text]) {
  expect tab.texts(css("p.danger")) == advice
  expect stamp(tab) == "Draft"
  expect tab.texts(css(".to-do")) == ["The date is allowed {advice.join(" ")}"]
}

const not_soon_after: Text = "The rain date has to be 1 to 14 days after the party."

const too_far_off: Text =
  "The rain date is too far off. The council's calendar only runs to February 29, 2028."

test "a rain date has to be 1 to 14 days after the party" {
  set_time_limit(120s)
  tab = close_the_empty_corner()
  for date in ["2027-04-04", "2027-04-17"] {
    set_rain_date(tab, date)
    expect_ready(tab)
  }

  for date in ["2027-04-18", "2027-04-03", "2027-04-02"] {
    set_rain_date(tab, date)
    expect_draft(tab, [not_soon_after])
  }

  expect steps.mentions_rain(tab.texts(css(".paper")))
  set_rain_date(tab, "")
  expect_ready(tab)
  expect not steps.mentions_rain(tab.texts(css(".paper")))
}

test "a rain date has to be on the council's calendar, and each limit that's missed is named" {
  set_time_limit(120s)
  tab = close_the_empty_corner()
  set_time(tab, date: "2028-02-26")
  set_rain_date(tab, "2028-02-29")
  expect_ready(tab)
  set_rain_date(tab, "2028-03-01")
  expect_draft(tab, [too_far_off])

  set_time(tab, date: "2027-03-14")
  expect_draft(tab, [
    "The council needs 14 days' notice, so choose Mar 15, 2027 or later.",
    "{not_soon_after} {too_far_off}",
  ])
}

test "the rain date stays as it was typed when the party moves" {
  set_time_limit(120s)
  tab = close_the_empty_corner()
  set_rain_date(tab, "2027-04-10")
  set_time(tab, date: "2027-04-10")
  expect tab.value("Rain date") == "2027-04-10"
  expect_draft(tab, [not_soon_after])
  set_time(tab, date: "2027-03-27")
  expect_ready(tab)
  set_time(tab, date: "2027-03-26")
  expect_draft(tab, [not_soon_after])
}

test "the rain date outlasts Undo and a reload, and starting over clears it" {
  set_time_limit(120s)
  tab = close_the_empty_corner()
  set_rain_date(tab, "2027-04-10")
  tab.click("Undo")
  tab.reload()
  tab.click(role(:tab, "Party"))
  expect tab.value("Rain date") == "2027-04-10"

  for button in ["More", "Start over", "Erase"] { tab.click(button) }
  tab.click(role(:tab, "Party"))
  expect tab.value("Rain date") == ""
}
