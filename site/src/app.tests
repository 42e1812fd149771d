import test_tabs { css, open_tab }
import ./steps { barricade, close_middle_of_maple, close_wren_court, house }

with test_tabs

test "the diagram shows every household" {
  tab = open_tab("/")
  expect tab.count(css(".house[data-impact=unaffected]")) == 89
}

test "barricades color each home by what it loses, and the key counts them" {
  tab = open_tab("/")
  close_middle_of_maple(tab)
  expect tab.texts(css(".legend .impact"))
    == ["Inside the closure 12", "Cut off 5", "No way in 12", "No way out 6"]
  expect tab.attribute(house("10 Maple Street"), "data-impact") == "unaffected"
  expect tab.attribute(house("12 Maple Street"), "data-impact") == "inside"
  expect tab.attribute(house("5 Wren Court"), "data-impact") == "cut_off"
  expect tab.attribute(house("7 Maple Court"), "data-impact") == "no_way_in"
  expect tab.attribute(house("1 Mill Lane"), "data-impact") == "no_way_out"
}

test "the diagram draws the closure, its detours and the sign at the trap" {
  tab = open_tab("/")
  close_middle_of_maple(tab)
  expect tab.attribute(css(".party"), "points")
    == "392,368 416,368 464,368 512,368 560,368 608,368 656,368 704,368 728,368"
  expect tab.attribute(css(".no-entry"), "transform") == "translate(656 104)"
  expect tab.count(css(".detour")) == 2 and tab.count(css(".detour path")) == 2 * (6 + 12 + 6)
}

test "a barricade outlasts a reload, and a tap takes it down" {
  tab = open_tab("/")
  close_wren_court(tab)
  tab.reload()
  expect tab.attribute(css(".barricade"), "transform") == "translate(464 344)"
  tab.click(barricade(1))
  expect tab.count(css(".barricade")) == 0 and tab.count(css(".party")) == 0
}

test "a saved barricade that's off the streets isn't loaded" {
  tab = open_tab("/")
  tab.store(:local, "petition", `{"barricades":[{"from":{"x":50,"y":0},"to":{"x":51,"y":0}}]}`)
  tab.reload()
  close_wren_court(tab)
  expect tab.count(css(".barricade")) == 1
}
