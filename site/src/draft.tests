// What a signature is for, and what takes it back, as the organizer sees it in every part of the
// form.
import test_tabs { css, role }
import ./scenes { four_have_signed, four_lines, open_with_party, open_wren_court }
import ./steps {
  address_field, answer, date_them, figures, house, listed_doors, name_field, notice, paste,
  printed_answers, results, retype, set_rain_date, set_time, sign_at, signed_again, stamp,
}

with test_tabs

const for_april_3: Text = "Signed for another time April 3, 2027, 2:00 PM to 8:00 PM"
const for_april_10: Text = "Signed for another time April 10, 2027, 2:00 PM to 8:00 PM"

test "shorter hours keep the neighbors' consent" {
  set_time_limit(120s)
  tab = four_have_signed()
  expect figures(tab) == "5 4 4" and stamp(tab) == "Ready to file"
  set_time(tab, closes: "15:00")
  expect figures(tab) == "5 4 4" and stamp(tab) == "Ready to file"
}

test "longer hours or another date have nobody's consent, and changing back loses nothing" {
  set_time_limit(120s)
  (field, changed) =
    each(("Street reopens", "20:01"), ("Street closes", "13:59"), ("Date", "2027-04-10"))
  tab = four_have_signed()
  before = tab.stored(:local, "petition")
  tab.click("Party")
  tab.type(field, changed)
  expect tab.is_visible("4 households need to sign again.")
  expect figures(tab) == "5 4 0" and stamp(tab) == "Draft"
  expect printed_answers(tab) == List.filled(4, Text("Needs to sign again")) + ["Not asked yet"]
  expect listed_doors(tab)
    == List.filled_by(4, i => "{i + 1}: Needs to sign again.") + ["5: Not asked yet."]
  expect tab.texts(css(".marks span")) == ["Needs to sign again"]
  expect results(tab) == List.filled(4, for_april_3)

  tab.reload()
  set_time(tab)
  expect tab.count(css(".to-sign-again")) == 0
  expect figures(tab) == "5 4 4" and stamp(tab) == "Ready to file"
  expect tab.stored(:local, "petition") == before
}

test "signatures for two dates each count on their own" {
  set_time_limit(120s)
  tab = four_have_signed()
  set_time(tab, date: "2027-04-10")
  sign_at(tab, house("1 Wren Court"), "Eve")
  paste(tab, "Finn, 1 Wren Ct")
  retype(tab, "Bo", name_field, "Bob")
  expect tab.is_visible("Correct Bob") and figures(tab) == "5 4 1"
  expect results(tab) == List.filled(4, for_april_3) + ["Counts", "Same household"]
  expect printed_answers(tab)[0] == "Signed by Eve and Finn"

  answer(tab, house("3 Wren Court"), "Nobody's home")
  expect listed_doors(tab) == [
    "2: Needs to sign again.",
    "3: Nobody was home.",
    "4: Needs to sign again.",
    "5: Not asked yet.",
  ]
  tab.click("Party")
  expect tab.is_visible("2 households need to sign again.")

  set_time(tab)
  expect figures(tab) == "5 4 4" and printed_answers(tab)[0] == "Signed by Ada"
  expect results(tab)[4..] == [for_april_10, for_april_10]
}

test "a rain date that's added later has nobody's consent, and clearing it loses nothing" {
  set_time_limit(120s)
  tab = four_have_signed()
  before = tab.stored(:local, "petition")
  set_rain_date(tab, "2027-04-10")
  expect tab.texts(css(".conditions p")) == [
    "4 households need to sign again.",
    "A signature only counts if it was given for this rain date too.",
  ]
  expect figures(tab) == "5 4 0" and stamp(tab) == "Draft"
  expect printed_answers(tab) == List.filled(4, Text("Needs to sign again")) + ["Not asked yet"]
  expect results(tab) == List.filled(4, for_april_3 + " (no rain date)")

  set_rain_date(tab, "")
  expect figures(tab) == "5 4 4" and stamp(tab) == "Ready to file"
  expect tab.stored(:local, "petition") == before
}

test "a signature with a rain date counts with that one or none, but not for a party on that day" {
  set_time_limit(120s)
  tab = open_wren_court()
  set_rain_date(tab, "2027-04-10")
  paste(tab, four_lines)
  set_rain_date(tab, "2027-04-11")
  expect figures(tab) == "5 4 0" and stamp(tab) == "Draft"
  expect results(tab) == List.filled(4, for_april_3 + " (rain date April 10, 2027)")

  for date in ["2027-04-10", ""] {
    set_rain_date(tab, date)
    expect figures(tab) == "5 4 4" and stamp(tab) == "Ready to file"
  }

  set_time(tab, date: "2027-04-10")
  expect figures(tab) == "5 4 0"
}

test "a signature is for the time that another tab has just set" {
  set_time_limit(120s)
  (first, second) = (four_have_signed(), test_tabs.open_tab("/"))
  first.click(house("5 Wren Court"))
  first.type("Who's signing?", "Eve")
  set_time(second, date: "2027-04-10")
  expect first.has_text(css("dialog"), "Signing for April 10, 2027")
  first.click("Sign")
  expect figures(second) == "5 4 1" and results(second)[4] == "Counts"
}

test "signatures from before there was a date count once they're dated, which is one step to undo" {
  set_time_limit(120s)
  tab = open_wren_court()
  set_time(tab, date: "")
  paste(tab, four_lines)
  undated = List.filled(4, Text("No date given"))
  expect results(tab) == undated and figures(tab) == "5 4 0" and not tab.is_visible(date_them)

  set_time(tab, reopens: "14:00")
  expect not tab.is_visible(date_them)
  set_time(tab)
  expect figures(tab) == "5 4 0"
  expect tab.is_visible(
    "4 signatures have no date. The party is on April 3, 2027, 2:00 PM to 8:00 PM."
  )
  tab.click(date_them)
  expect figures(tab) == "5 4 4" and stamp(tab) == "Ready to file"

  set_time(tab, date: "2027-04-10")
  expect figures(tab) == "5 4 0" and not tab.is_visible(date_them)
  tab.click("Undo")
  expect results(tab) == undated
}

test "dating leaves alone a signature that's for another time" {
  set_time_limit(120s)
  tab = four_have_signed()
  set_time(tab, date: "")
  paste(tab, "Eve, 5 Wren Court")
  expect results(tab) == List.filled(4, for_april_3) + ["No date given"]
  set_time(tab, date: "2027-04-10")
  tab.click(date_them)
  expect results(tab) == List.filled(4, for_april_3) + ["Counts"]
}

test "a refusal withdraws a signature until it's undone, and a later signature counts" {
  set_time_limit(120s)
  tab = four_have_signed()
  answer(tab, house("4 Wren Court"), "They said no")
  expect figures(tab) == "5 4 3" and results(tab)[3] == "Withdrawn"
  expect stamp(tab) == "Draft" and printed_answers(tab)[3] == "Said no"

  answer(tab, house("4 Wren Court"), "Ask again")
  expect listed_doors(tab) == ["4: Not asked yet.", "5: Not asked yet."]
  expect results(tab)[3] == "Withdrawn"
  tab.click("Undo")
  tab.click("Undo")
  expect figures(tab) == "5 4 4"

  tab.click("Redo")
  tab.click("Remove Di")
  steps.sign(tab, "Gus", "4 Wren Court")
  expect results(tab)[3] == "Counts" and figures(tab) == "5 4 4"
  tab.reload()
  expect figures(tab) == "5 4 4"

  set_time(tab, date: "2027-04-10")
  expect listed_doors(tab)[3] == "4: Needs to sign again."
  tab.click("Signatures")
  tab.click("Remove Gus")
  expect printed_answers(tab)[3] == "Said no"
}

test "a correction doesn't make a signature newer than a refusal" {
  set_time_limit(120s)
  tab = four_have_signed()
  steps.sign(tab, "Eve", "5 Wern Court")
  expect results(tab)[4] == "No such address"
  answer(tab, house("5 Wren Court"), "They said no")
  retype(tab, "Eve", address_field, "5 Wren Court")
  expect results(tab)[4] == "Withdrawn" and figures(tab) == "5 4 4"
  retype(tab, "Eve", address_field, "9 Birch Street")
  expect results(tab)[4] == "Not affected"
}

test "two tabs put their signatures and refusals in one order" {
  set_time_limit(120s)
  (first, second) = (four_have_signed(), test_tabs.open_tab("/"))
  first.click(house("4 Wren Court"))
  first.type("Who's signing?", "Gus")
  answer(second, house("4 Wren Court"), "They said no")
  expect figures(first) == "5 4 3"
  first.click("Sign")
  expect results(second)[3..] == ["Withdrawn", "Counts"]
  answer(second, house("4 Wren Court"), "They said no")
  expect results(first)[3..] == ["Withdrawn", "Withdrawn"]
}

test "a list that's pasted again adds only its new line, so a refusal stands" {
  set_time_limit(120s)
  tab = four_have_signed()
  expect notice(tab) == "Added 4 signatures."
  answer(tab, house("1 Wren Court"), "They said no")
  expect figures(tab) == "5 4 3"

  paste(tab, "{four_lines}\nEd, 5 Wren Court")
  expect printed_answers(tab)[..2] == ["Said no", "Signed by Bo"]
  expect notice(tab) == "Added 1 signature. Left out 4 lines that had been entered before."

  paste(tab, "ADA, 1 Wren Ct")
  expect notice(tab) == "Added 0 signatures. Left out 1 line that had been entered before."
  expect figures(tab) == "5 4 4" and results(tab).size == 5
  tab.click("Undo")
  expect results(tab) == ["Withdrawn", "Counts", "Counts", "Counts"]

  paste(tab, "Al, 1 Wren Court")
  expect results(tab)[4..] == ["Counts"] and figures(tab) == "5 4 4"
}

test "an old list is consent for a new rain date only if its people have signed again" {
  set_time_limit(120s)
  tab = four_have_signed()
  set_rain_date(tab, "2027-04-10")
  expect figures(tab) == "5 4 0"
  paste(tab, four_lines)
  expect figures(tab) == "5 4 0" and stamp(tab) == "Draft"

  paste(tab, four_lines, have_signed_again: true)
  expect figures(tab) == "5 4 4" and notice(tab) == "Added 4 signatures."

  // The box starts unticked, however the dialog was closed.
  for _ in 0..2 {
    tab.click("Paste a list")
    expect not tab.is_checked(signed_again)
    tab.click(signed_again)
    tab.click("Cancel")
  }

  expect stamp(tab) == "Ready to file"
}

test "a paste leaves out what another tab has added while its dialog was open" {
  set_time_limit(120s)
  (first, second) = (open_with_party(), test_tabs.open_tab("/"))
  first.click(role(:tab, "Signatures"))
  first.click("Paste a list")
  first.type(css("textarea"), four_lines)
  steps.sign(second, "Bo", "2 Wren")
  first.click("Add them all")
  expect notice(first) == "Added 3 signatures. Left out 1 line that had been entered before."
  expect results(second).size == 4
}

test "the form and the doors add a signature that repeats another" {
  set_time_limit(120s)
  tab = four_have_signed()
  answer(tab, house("1 Wren Court"), "They said no")
  steps.sign(tab, "Ada", "1 Wren Court")
  sign_at(tab, house("2 Wren Court"), "Bo")
  expect results(tab)[4..] == ["Counts", "Same household"]
}
