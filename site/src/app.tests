import json
import test_tabs { BrowserTab, css, open_tab, role }
import ./rules/helpers { april_3, south_of }
import ./rules/parties { Duty, Party }
import ./rules/petitions { Petition }
import ./scenes { four_have_signed, open_example, open_with_party }
import ./steps { figures }

with test_tabs

test "the example is ready once two addresses are corrected and one more door signs" {
  set_time_limit(120s)
  tab = open_example()
  expect figures(tab) == "35 27 24"
  steps.sign(tab, "Uma", "4 Wren")
  for (name, address) in [("Milo Novak", "3 Maple Ct"), ("Zoë Laurent", "6 Mill Lane")] {
    steps.retype(tab, name, steps.address_field, address)
  }

  expect figures(tab) == "35 27 27"
  tab.click("Application")
  expect tab.texts(css(".stamp")) == ["Ready to file"]
}

test "starting over asks first, and then erases everything" {
  tab = open_example()
  for button in ["Cancel", "Erase"] {
    expect figures(tab) == "35 27 24"
    tab.click("More")
    tab.click("Start over")
    tab.click(button)
  }

  tab.reload()
  tab.click("Party")
  expect figures(tab) == "0 0 0" and tab.value("Organizer") == ""
}

test "Next leads through every part of the form, and each fits a phone" {
  tab = open_example(window: (360, 740))
  for title in ["Party", "Signatures", "Doors", "Application"] {
    expect not tab.overflows_horizontally(css("html"))
    tab.click("Next: {title}")
    expect tab.texts(css("[role=tab][aria-selected=true]")) == [title]
    expect tab.bounding_box(css("h1")).y > 0.0
  }

  expect not tab.overflows_horizontally(css("html"))
}

test "only the application is printed" {
  tab = open_tab("/")
  tab.click("Application")
  expect tab.is_visible("Before you file") and tab.is_visible("Block Party Permit")
  tab.set_printing(true)
  expect not tab.is_visible("Before you file") and not tab.is_visible("Block Party Permit")
  expect tab.is_visible(css(".stamp"))
}

test "dragging one of the example's barricades recalculates consent before it's dropped" {
  tab = open_example()
  tab.hover(steps.barricade(1))
  tab.pointer_down()

  // That frees 11A, 11B, 12 and 14 Maple Street and all of Wren Court, where only 4 hadn't signed.
  tab.hover(steps.spot("Maple Street, 10 m east of Wren Court"))
  expect figures(tab) == "26 20 16"
}

// Each list that has a × on its rows.
table RowList | section: Str | rows: Str {
  barricades  | "Barricades" | ".list > li"
  duties      | "Party"      | "div.duty"
  signatures  | "Signatures" | "tbody tr"
}

// Every list has three rows. The barricades close nothing, and the window is too tall to scroll, so
// each row slides into the place of the one before.
fn open_at(list: RowList) -> BrowserTab {
  var petition = Petition(barricades: [south_of(5, 2), south_of(10, 12), south_of(13, 3)])
  var party = Party {}
  for name in ["Ada", "Bo", "Cy"] {
    petition.sign(name, "1 Wren", april_3)
    party.duties.push(Duty { job: "Thank {name}" })
  }

  tab = test_tabs.open_blank_tab()
  tab.resize(1000, 1200)
  tab.store(:local, "petition", json.encode(petition))
  tab.store(:local, "party", json.encode(party))
  tab.visit("/")
  tab.click(role(:tab, list.section))
  tab
}

fn RowList.row(self, position: Int) -> Text { "#top :nth-child({position + 1} of {@rows})" }

fn RowList.cross(self, position: Int) -> Text { css("{@row(position)} button:last-of-type") }

// What each row holds.
fn RowList.contents(self, tab: BrowserTab) -> List<Text> {
  List.filled_by(tab.count(css(@rows)), i => match self {
    :barricades => tab.value(css("{@row(i)} select"))
    :duties => tab.value(css("{@row(i)} input[id]"))
    :signatures => tab.texts(css(@row(i)))[0]
  })
}

test "a double-click on any × removes just its own row, and the next click removes another" {
  set_time_limit(120s)
  (list, position) = (each(RowList.all), each(0..3))
  tab = open_at(list)
  var rows = list.contents(tab)
  expect Set.of(rows).size == 3

  tab.double_click(list.cross(position))
  _ = rows.remove(position)
  expect list.contents(tab) == rows

  test_tabs.wait(1s)
  tab.click(list.cross(0))
  expect list.contents(tab) == rows[1..]
}

test "each quick press of a key on a × removes a duty, or a barricade" {
  set_time_limit(120s)
  (list, key) = (each(RowList.duties, RowList.barricades), each("enter", "space"))
  tab = open_at(list)
  rows = list.contents(tab)
  tab.press_in(list.cross(0), key)
  tab.press(key)
  expect list.contents(tab) == rows[2..]
}

test "nothing panics under random use" {
  set_time_limit(120s)
  tab = open_example()
  tab.run_random_steps(60)
}

const petition_notice =
  "Your saved barricades and signatures couldn't be read, so you're starting without them."

const party_notice = "Your saved party details couldn't be read, so you're starting without them."

test "the page says so when it can't open the saved petition" {
  tab = open_tab("/")
  tab.store(:local, "petition", `{"barricades":[{"from":{"x":50,"y":0},"to":{"x":51,"y":0}}]}`)
  tab.reload()
  expect tab.texts(role(:alert)) == [petition_notice]
}

test "saved work that's cut short is always reported, and its text is kept" {
  set_time_limit(120s)
  (key, notice) = each(("petition", petition_notice), ("party", party_notice))
  cut = each(0..3)
  tab = open_example()
  expect tab.count(role(:alert)) == 0

  whole = tab.stored(:local, key) else panic("the example is saved")
  damaged = whole.first_bytes([1, whole.size / 2, whole.size - 1][cut])
  tab.store(:local, key, damaged)
  tab.reload()
  expect tab.texts(role(:alert)) == [notice]

  tab.click("More")
  tab.click("Show an example")
  tab.click("Erase")
  expect tab.count(role(:alert)) == 0 and tab.stored(:local, "{key}.unread") == damaged
}

// Edits the saved petition as if by hand, and returns its new text.
fn reload_with(tab: BrowserTab, before: Str, after: Str) -> Text {
  saved = tab.stored(:local, "petition") else panic("the petition is saved")
  expect saved.contains(before)
  edited = saved.replace(before, after)
  tab.store(:local, "petition", edited)
  tab.reload()
  edited
}

test "a saved signature with a blank name or address is reported, and its text is kept" {
  set_time_limit(120s)
  (before, after) = each((`"Ada"`, `""`), (`"Ada"`, `"   "`), (`"1 Wren Court"`, `""`))
  tab = four_have_signed()
  damaged = reload_with(tab, before, after)
  expect tab.texts(role(:alert)) == [petition_notice] and figures(tab) == "0 0 0"
  expect tab.stored(:local, "petition") == damaged

  steps.close_wren_court(tab)
  expect tab.stored(:local, "petition.unread") == damaged
}

test "a saved petition with the largest id takes more signatures, and opens again" {
  set_time_limit(120s)
  tab = four_have_signed()
  _ = reload_with(tab, `"id":4`, `"id":9223372036854775807`)
  steps.sign(tab, "Ed", "5 Wren Court")
  expect tab.texts(css(".signer"))[..2] == ["Ed 5 Wren Court", "Di 4 Wren Court"]
  tab.reload()
  expect figures(tab) == "5 4 5" and tab.count(role(:alert)) == 0
}

test "a saved petition with odd values that can be read works in every part of the form" {
  set_time_limit(120s)
  tab = open_with_party()
  tab.store(
    :local,
    "petition",
    `{"barricades":[{"from":{"x":9,"y":7},"to":{"x":9,"y":6}}],"signatures":[`
      + `{"id":9223372036854775807,"name":"<b>\u0000","address":"1 Wren","signed_for":`
      + `{"date":"2027-04-03","closes":"00:00:00","reopens":"23:59:59.999"}},`
      + `{"id":-9223372036854775808,"name":"Ben","address":"99999999999999999999 Wren"},`
      + `{"id":9223372036854775806,"name":"Cy","address":"9223372036854775807, ,-"},`
      + `{"id":1,"name":"Di","address":"No."}],"visits":[`
      + `[{"street":"Nowhere","number":-9223372036854775808,"unit":"Z"},"refused"]]}`,
  )
  tab.reload()
  for part in ["Doors", "Party", "Application", "Barricades"] { tab.click(role(:tab, part)) }
  steps.sign(tab, "Ed", "2 Wren")
  tab.click("Remove Cy")
  tab.reload()
  tab.click("Signatures")
  expect tab.count(role(:alert)) == 0 and figures(tab) == "5 4 2"
  expect tab.texts(css("td .badge")) == ["Counts", "No such address", "No such address", "Counts"]
}
