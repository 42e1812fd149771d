// The scenes that the page's tests start from. A test's clock starts on March 1, 2027.
import json
import test_tabs { BrowserTab, open_blank_tab, open_tab }
import ./rules/helpers { april_3 }
import ./rules/parties { Duty, Party }
import ./steps

pub fn open_empty(window: (Int, Int)? = none, has_touch_screen: Bool = false) -> BrowserTab {
  tab = open_blank_tab()
  if has_touch_screen { tab.add_touch_screen() }
  if window is some((width, height)) { tab.resize(width, height) }
  tab.visit("/")
  tab
}

pub fn open_example(window: (Int, Int)? = none, has_touch_screen: Bool = false) -> BrowserTab {
  tab = open_empty(window, has_touch_screen)
  tab.click("Try an example")
  tab
}

// The party's details are all in order, for April 3 from 2 pm to 8 pm.
pub fn open_with_party() -> BrowserTab {
  party = Party {
    organizer: "Olive",
    contact: "555-0142",
    date: april_3.date,
    closes: april_3.closes,
    reopens: april_3.reopens,
    duties: parties.council_duties.map(duty => Duty { ..duty, volunteer: "Val" }),
  }

  tab = open_tab("/")
  tab.store(:local, "party", json.encode(party))
  tab
}

// Wren Court is closed too, which affects its five households.
pub fn open_wren_court() -> BrowserTab {
  tab = open_with_party()
  steps.close_wren_court(tab)
  tab
}

pub const four_lines = "Ada, 1 Wren Court\nBo, 2 Wren Court\nCy, 3 Wren Court\nDi, 4 Wren Court"

// Four of those have signed, which is just enough.
pub fn four_have_signed() -> BrowserTab {
  tab = open_wren_court()
  steps.paste(tab, four_lines)
  tab
}
