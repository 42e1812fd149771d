import json
import test_tabs { BrowserTab, css, open_tab, role }
import ../rules/helpers { april_3, south_of }
import ../rules/parties { Duty, Party }
import ../rules/petitions { Petition }
import ../scenes { open_empty, open_example }

with test_tabs

// Each list that has a × on its rows.
table RowList | section: Str | rows: Str {
  barricades  | "Barricades" | ".list > li"
  duties      | "Party"      | "div.duty"
  signatures  | "Signatures" | "tbody tr"
}

// Every list has three rows. The barricades close nothing, and the window is too tall to scroll, so
// each row slides into the place of the one before.
fn open_at(list: RowList) -> BrowserTab {
  var petition = Petition(barricades: [south_of(5, 2), south_of(10, 12), south_of(13, 3)])
  var party = Party {}
  for name in ["Ada", "Bo", "Cy"] {
    petition.sign(name, "1 Wren", april_3)
    party.duties.push(Duty { job: "Thank {name}" })
  }

  tab = test_tabs.open_blank_tab()
  tab.resize(1000, 1200)
  tab.store(:local, "petition", json.encode(petition))
  tab.store(:local, "party", json.encode(party))
  tab.visit("/")
  tab.click(role(:tab, list.section))
  tab
}

fn RowList.row(self, position: Int) -> Text { "#top :nth-child({position + 1} of {@rows})" }

fn RowList.cross(self, position: Int) -> Text { css("{@row(position)} button:last-of-type") }

// What each row holds.
fn RowList.contents(self, tab: BrowserTab) -> List<Text> {
  List.filled_by(tab.count(css(@rows)), i => match self {
    :barricades => tab.value(css("{@row(i)} select"))
    :duties => tab.value(css("{@row(i)} input[id]"))
    :signatures => tab.texts(css(@row(i)))[0]
  })
}

test "a double-click on any × removes just its own row, and the next click removes another" {
  set_time_limit(120s)
  (list, position) = (each(RowList.all), each(0..3))
  tab = open_at(list)
  var rows = list.contents(tab)
  expect Set.of(rows).size == 3

  tab.double_click(list.cross(position))
  _ = rows.remove(position)
  expect list.contents(tab) == rows

  test_tabs.wait(1s)
  tab.click(list.cross(0))
  expect list.contents(tab) == rows[1..]
}

test "each quick press of a key on a × removes a duty, or a barricade" {
  set_time_limit(120s)
  (list, key) = (each(RowList.duties, RowList.barricades), each("enter", "space"))
  tab = open_at(list)
  rows = list.contents(tab)
  tab.press_in(list.cross(0), key)
  tab.press(key)
  expect list.contents(tab) == rows[2..]
}

test "a double-click on a barricade's × takes down one, and a later click takes down another" {
  set_time_limit(120s)
  tab = open_example()
  tab.double_click("Take down barricade 1")
  expect tab.count(css(".barricade")) == 3
  test_tabs.wait(1s)
  tab.click("Take down barricade 1")
  expect tab.count(css(".barricade")) == 2
}

test "removing a duty leaves the one after it" {
  tab = open_tab("/")
  tab.click("Party")
  for i, job in ["Return the tables", "Wash off the chalk"] {
    tab.click("Add a duty")
    tab.type("Duty {i + 4}", job)
  }

  tab.click("Remove duty 4")
  expect tab.value("Duty 4") == "Wash off the chalk" and not tab.is_visible("Duty 5")
}

test "a double-click on a duty's × leaves the next duty" {
  set_time_limit(120s)
  tab = open_empty(window: (1280, 1200))
  tab.click("Party")
  for i, (job, volunteer) in [("Wash off the chalk", "June"), ("Return the tables", "Walt")] {
    tab.click("Add a duty")
    tab.type("Duty {i + 4}", job)
    tab.type("Volunteer for duty {i + 4}", volunteer)
  }

  tab.double_click("Remove duty 4")
  for _ in 0..2 {
    expect tab.is_visible("Duty 4") and not tab.is_visible("Duty 5")
    expect tab.value("Duty 4") == "Return the tables"
      and tab.value("Volunteer for duty 4") == "Walt"
    tab.reload()
    tab.click("Party")
  }
}
