import test_tabs { css, open_tab }

with test_tabs

test "the diagram shows every household" {
  tab = open_tab("/")
  expect tab.count(css(".house[data-impact=unaffected]")) == 89
}
