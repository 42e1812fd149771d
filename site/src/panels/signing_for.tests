import test_tabs { BrowserTab, css, open_tab, role }
import ../steps { close_wren_court, house, set_time }

with test_tabs

// What the forms for typing, pasting and signing at a door each say.
fn notices(tab: BrowserTab) -> List<Text> {
  tab.click(role(:tab, "Signatures"))
  var found = tab.texts(css(".signing-for"))
  for opener in ["Paste a list", house("1 Wren Court")] {
    tab.click(opener)
    found.append(tab.texts(css("dialog .signing-for")))
    tab.press("escape")
  }

  found
}

test "each form shows the date and hours that a signature will be for" {
  set_time_limit(120s)
  tab = open_tab("/")
  close_wren_court(tab)
  expect notices(tab).count(it => it.contains("new signatures are undated")) == 3
  set_time(tab, date: "2027-04-10", reopens: "20:30")
  expect notices(tab) == List.filled(3, Text("Signing for April 10, 2027, 2:00 PM to 8:30 PM"))
  steps.set_rain_date(tab, "2027-04-11")
  with_rain: Text = "Signing for April 10, 2027, 2:00 PM to 8:30 PM (rain date April 11, 2027)"
  expect notices(tab) == List.filled(3, with_rain)
}
