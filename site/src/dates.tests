// Which date, rain date and hours a signature is for, as the organizer sees it in every part of the
// form.
import test_tabs { css }
import ./scenes { four_have_signed, four_lines, open_wren_court }
import ./steps {
  answer, date_them, figures, house, listed_doors, name_field, paste, printed_answers, results,
  retype, set_rain_date, set_time, sign_at, stamp,
}

with test_tabs

const for_april_3: Text = "Signed for another time April 3, 2027, 2:00 PM to 8:00 PM"
const for_april_10: Text = "Signed for another time April 10, 2027, 2:00 PM to 8:00 PM"

test "shorter hours keep the neighbors' consent" {
  set_time_limit(120s)
  tab = four_have_signed()
  expect figures(tab) == "5 4 4" and stamp(tab) == "Ready to file"
  set_time(tab, closes: "15:00")
  expect figures(tab) == "5 4 4" and stamp(tab) == "Ready to file"
}

test "longer hours or another date have nobody's consent, and changing back loses nothing" {
  set_time_limit(120s)
  (field, changed) =
    each(("Street reopens", "20:01"), ("Street closes", "13:59"), ("Date", "2027-04-10"))
  tab = four_have_signed()
  before = tab.stored(:local, "petition")
  tab.click("Party")
  tab.type(field, changed)
  expect tab.is_visible("4 households need to sign again.")
  expect figures(tab) == "5 4 0" and stamp(tab) == "Draft"
  expect printed_answers(tab) == List.filled(4, Text("Needs to sign again")) + ["Not asked yet"]
  expect listed_doors(tab)
    == List.filled_by(4, i => "{i + 1}: Needs to sign again.") + ["5: Not asked yet."]
  expect tab.texts(css(".marks span")) == ["Needs to sign again"]
  expect results(tab) == List.filled(4, for_april_3)

  tab.reload()
  set_time(tab)
  expect tab.count(css(".to-sign-again")) == 0
  expect figures(tab) == "5 4 4" and stamp(tab) == "Ready to file"
  expect tab.stored(:local, "petition") == before
}

test "signatures for two dates each count on their own" {
  set_time_limit(120s)
  tab = four_have_signed()
  set_time(tab, date: "2027-04-10")
  sign_at(tab, house("1 Wren Court"), "Eve")
  paste(tab, "Finn, 1 Wren Ct")
  retype(tab, "Bo", name_field, "Bob")
  expect tab.is_visible("Correct Bob") and figures(tab) == "5 4 1"
  expect results(tab) == List.filled(4, for_april_3) + ["Counts", "Same household"]
  expect printed_answers(tab)[0] == "Signed by Eve and Finn"

  answer(tab, house("3 Wren Court"), "Nobody's home")
  expect listed_doors(tab) == [
    "2: Needs to sign again.",
    "3: Nobody was home.",
    "4: Needs to sign again.",
    "5: Not asked yet.",
  ]
  tab.click("Party")
  expect tab.is_visible("2 households need to sign again.")

  set_time(tab)
  expect figures(tab) == "5 4 4" and printed_answers(tab)[0] == "Signed by Ada"
  expect results(tab)[4..] == [for_april_10, for_april_10]
}

test "a rain date that's added later has nobody's consent, and clearing it loses nothing" {
  set_time_limit(120s)
  tab = four_have_signed()
  before = tab.stored(:local, "petition")
  set_rain_date(tab, "2027-04-10")
  expect tab.texts(css(".conditions p")) == [
    "4 households need to sign again.",
    "A signature only counts if it was given for this rain date too.",
  ]
  expect figures(tab) == "5 4 0" and stamp(tab) == "Draft"
  expect printed_answers(tab) == List.filled(4, Text("Needs to sign again")) + ["Not asked yet"]
  expect results(tab) == List.filled(4, for_april_3 + " (no rain date)")

  set_rain_date(tab, "")
  expect figures(tab) == "5 4 4" and stamp(tab) == "Ready to file"
  expect tab.stored(:local, "petition") == before
}

test "a signature with a rain date counts with that one or none, but not for a party on that day" {
  set_time_limit(120s)
  tab = open_wren_court()
  set_rain_date(tab, "2027-04-10")
  paste(tab, four_lines)
  set_rain_date(tab, "2027-04-11")
  expect figures(tab) == "5 4 0" and stamp(tab) == "Draft"
  expect results(tab) == List.filled(4, for_april_3 + " (rain date April 10, 2027)")

  for date in ["2027-04-10", ""] {
    set_rain_date(tab, date)
    expect figures(tab) == "5 4 4" and stamp(tab) == "Ready to file"
  }

  set_time(tab, date: "2027-04-10")
  expect figures(tab) == "5 4 0"
}

test "a signature is for the time that another tab has just set" {
  set_time_limit(120s)
  (first, second) = (four_have_signed(), test_tabs.open_tab("/"))
  first.click(house("5 Wren Court"))
  first.type("Who's signing?", "Eve")
  set_time(second, date: "2027-04-10")
  expect first.has_text(css("dialog"), "Signing for April 10, 2027")
  first.click("Sign")
  expect figures(second) == "5 4 1" and results(second)[4] == "Counts"
}

test "signatures from before there was a date count once they're dated, which is one step to undo" {
  set_time_limit(120s)
  tab = open_wren_court()
  set_time(tab, date: "")
  paste(tab, four_lines)
  undated = List.filled(4, Text("No date given"))
  expect results(tab) == undated and figures(tab) == "5 4 0" and not tab.is_visible(date_them)

  set_time(tab, reopens: "14:00")
  expect not tab.is_visible(date_them)
  set_time(tab)
  expect figures(tab) == "5 4 0"
  expect tab.is_visible(
    "4 signatures have no date. The party is on April 3, 2027, 2:00 PM to 8:00 PM."
  )
  tab.click(date_them)
  expect figures(tab) == "5 4 4" and stamp(tab) == "Ready to file"

  set_time(tab, date: "2027-04-10")
  expect figures(tab) == "5 4 0" and not tab.is_visible(date_them)
  tab.click("Undo")
  expect results(tab) == undated
}

test "dating leaves alone a signature that's for another time" {
  set_time_limit(120s)
  tab = four_have_signed()
  set_time(tab, date: "")
  paste(tab, "Eve, 5 Wren Court")
  expect results(tab) == List.filled(4, for_april_3) + ["No date given"]
  set_time(tab, date: "2027-04-10")
  tab.click(date_them)
  expect results(tab) == List.filled(4, for_april_3) + ["Counts"]
}
