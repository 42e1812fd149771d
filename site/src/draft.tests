import test_tabs { css, open_tab }
import ./steps { close_middle_of_maple, close_wren_court }

with test_tabs

test "Undo can't erase what another tab did" {
  (first, second) = (open_tab("/"), open_tab("/"))
  close_wren_court(first)
  close_middle_of_maple(second)
  expect first.count(css(".barricade")) == 5 and first.is_disabled("Undo")
}

test "work goes on when the browser has no room to save it" {
  tab = open_tab("/")
  tab.set_storage_full(true)
  close_middle_of_maple(tab)
  expect tab.count(css(".house[data-impact=inside]")) == 12
}
