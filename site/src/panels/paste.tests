import test_tabs { css, role }
import ../scenes { four_have_signed, four_lines, open_with_party, open_wren_court }
import ../steps {
  answer, figures, house, notice, paste, printed_answers, results, set_rain_date, sign_at,
  signed_again, stamp,
}

with test_tabs

test "a pasted list is added whole or not at all, and is one step to undo" {
  set_time_limit(120s)
  tab = open_wren_court()
  tab.click("Signatures")
  tab.click("Paste a list")
  tab.type(css("textarea"), "Ada, 1 Wren\nBen")
  tab.click("Add them all")
  expect tab.is_visible("Line 2 needs a name, a comma and an address.")
  tab.type(css("textarea"), "Ada, 1 Wren\nBen, 2 Wren")
  tab.click("Add them all")
  expect figures(tab) == "5 4 2" and tab.count(css(".signer")) == 2
  tab.click("Undo")
  expect figures(tab) == "5 4 0"
  expect tab.is_visible("Undid a change to the signatures.")
}

test "a pasted line may end in a tab, but not start with one" {
  set_time_limit(120s)
  tab = open_wren_court()
  paste(tab, "Ada, 1 Wren Court\t\nBo\t2 Wren Ct\t\t\nOkafor, Ada\t")
  expect tab.texts(css(".signer"))
    == ["Okafor Ada", "Bo “2 Wren Ct” → 2 Wren Court", "Ada 1 Wren Court"]
  expect tab.texts(css("td .badge")) == ["No such address", "Counts", "Counts"]

  paste(tab, "\tCy, 3 Wren Ct")
  expect tab.is_visible("Line 1 needs a name, a comma and an address.")
  expect figures(tab) == "5 4 2" and tab.count(css(".signer")) == 3
}

test "a list that's pasted again adds only its new line, so a refusal stands" {
  set_time_limit(120s)
  tab = four_have_signed()
  expect notice(tab) == "Added 4 signatures."
  answer(tab, house("1 Wren Court"), "They said no")
  expect figures(tab) == "5 4 3"

  paste(tab, "{four_lines}\nEd, 5 Wren Court")
  expect printed_answers(tab)[..2] == ["Said no", "Signed by Bo"]
  expect notice(tab) == "Added 1 signature. Left out 4 lines that had been entered before."

  paste(tab, "ADA, 1 Wren Ct")
  expect notice(tab) == "Added 0 signatures. Left out 1 line that had been entered before."
  expect figures(tab) == "5 4 4" and results(tab).size == 5
  tab.click("Undo")
  expect results(tab) == ["Withdrawn", "Counts", "Counts", "Counts"]

  paste(tab, "Al, 1 Wren Court")
  expect results(tab)[4..] == ["Counts"] and figures(tab) == "5 4 4"
}

test "an old list is consent for a new rain date only if its people have signed again" {
  set_time_limit(120s)
  tab = four_have_signed()
  set_rain_date(tab, "2027-04-10")
  expect figures(tab) == "5 4 0"
  paste(tab, four_lines)
  expect figures(tab) == "5 4 0" and stamp(tab) == "Draft"

  paste(tab, four_lines, have_signed_again: true)
  expect figures(tab) == "5 4 4" and notice(tab) == "Added 4 signatures."

  // The box starts unticked, however the dialog was closed.
  for _ in 0..2 {
    tab.click("Paste a list")
    expect not tab.is_checked(signed_again)
    tab.click(signed_again)
    tab.click("Cancel")
  }

  expect stamp(tab) == "Ready to file"
}

test "a paste leaves out what another tab has added while its dialog was open" {
  set_time_limit(120s)
  (first, second) = (open_with_party(), test_tabs.open_tab("/"))
  first.click(role(:tab, "Signatures"))
  first.click("Paste a list")
  first.type(css("textarea"), four_lines)
  steps.sign(second, "Bo", "2 Wren")
  first.click("Add them all")
  expect notice(first) == "Added 3 signatures. Left out 1 line that had been entered before."
  expect results(second).size == 4
}

test "the form and the doors add a signature that repeats another" {
  set_time_limit(120s)
  tab = four_have_signed()
  answer(tab, house("1 Wren Court"), "They said no")
  steps.sign(tab, "Ada", "1 Wren Court")
  sign_at(tab, house("2 Wren Court"), "Bo")
  expect results(tab)[4..] == ["Counts", "Same household"]
}

test "a household that said no counts once it has signed again" {
  set_time_limit(120s)
  tab = four_have_signed()
  answer(tab, house("1 Wren Court"), "They said no")
  paste(tab, "Ada, 1 Wren Court\nBo, 2 Wren Court", have_signed_again: true)
  expect notice(tab) == "Added 2 signatures." and figures(tab) == "5 4 4"
  expect results(tab) == ["Withdrawn", "Counts", "Counts", "Counts", "Counts", "Same household"]
  expect stamp(tab) == "Ready to file" and printed_answers(tab)[0] == "Signed by Ada"
}

test "a line that's twice in one paste is added twice, and one with no household is added again" {
  set_time_limit(120s)
  lines = "Ada, 1 Wren Court\nAda, 1 Wren Court\nMo, 3 Maple"
  tab = open_wren_court()
  paste(tab, lines)
  expect results(tab) == ["Counts", "Same household", "Which home?"] and figures(tab) == "5 4 1"

  paste(tab, lines)
  expect notice(tab) == "Added 1 signature. Left out 2 lines that had been entered before."
  expect results(tab) == ["Counts", "Same household", "Which home?", "Which home?"]
  expect figures(tab) == "5 4 1"
}
