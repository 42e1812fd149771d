import test_tabs { css }
import ../scenes { open_example }

test "the finishing line is after the last household that's needed" with test_tabs {
  tab = open_example()
  expect tab.count(css(".squares span")) == 35 and tab.count(css(".squares .agreed")) == 24
  expect tab.count(css(".squares .goal:nth-child(27)")) == 1
}
