import test_tabs { css, open_tab }
import ./scenes { four_have_signed }
import ./steps { answer, close_middle_of_maple, close_wren_court, figures, house, notice }

with test_tabs

test "Undo and Redo give notice of a change to the signatures, and not of a refusal" {
  set_time_limit(120s)
  tab = four_have_signed()
  answer(tab, house("1 Wren Court"), "They said no")
  for (button, expected, message) in [
    ("Undo", "5 4 4", none),
    ("Undo", "5 4 0", some("Undid a change to the signatures.")),
    ("Redo", "5 4 4", some("Redid a change to the signatures.")),
    ("Redo", "5 4 3", none),
  ] {
    // The last notice has faded by then.
    test_tabs.wait(1m)
    tab.click(button)
    expect figures(tab) == expected and notice(tab) == message
  }
}

test "Undo can't erase what another tab did" {
  (first, second) = (open_tab("/"), open_tab("/"))
  close_wren_court(first)
  close_middle_of_maple(second)
  expect first.count(css(".barricade")) == 5 and first.is_disabled("Undo")
}

test "work goes on when the browser has no room to save it" {
  tab = open_tab("/")
  tab.set_storage_full(true)
  close_middle_of_maple(tab)
  expect tab.count(css(".house[data-impact=inside]")) == 12
}
