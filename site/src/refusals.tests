// What a refusal does to a signature, as the organizer sees it in every part of the form.
import test_tabs
import ./scenes { four_have_signed }
import ./steps {
  address_field, answer, figures, house, listed_doors, printed, printed_answers, results, retype,
  set_time, stamp,
}

with test_tabs

test "a refusal withdraws a signature until it's undone, and a later signature counts" {
  set_time_limit(120s)
  tab = four_have_signed()
  answer(tab, house("4 Wren Court"), "They said no")
  expect figures(tab) == "5 4 3" and results(tab)[3] == "Withdrawn"
  expect stamp(tab) == "Draft" and printed_answers(tab)[3] == "Said no"

  answer(tab, house("4 Wren Court"), "Ask again")
  expect listed_doors(tab) == ["4: Not asked yet.", "5: Not asked yet."]
  expect results(tab)[3] == "Withdrawn"
  tab.click("Undo")
  tab.click("Undo")
  expect figures(tab) == "5 4 4"

  tab.click("Redo")
  tab.click("Remove Di")
  steps.sign(tab, "Gus", "4 Wren Court")
  expect results(tab)[3] == "Counts" and figures(tab) == "5 4 4"
  tab.reload()
  expect figures(tab) == "5 4 4"

  set_time(tab, date: "2027-04-10")
  expect listed_doors(tab)[3] == "4: Needs to sign again."
  tab.click("Signatures")
  tab.click("Remove Gus")
  expect printed_answers(tab)[3] == "Said no"
}

test "a correction doesn't make a signature newer than a refusal" {
  set_time_limit(120s)
  tab = four_have_signed()
  steps.sign(tab, "Eve", "5 Wern Court")
  expect results(tab)[4] == "No such address"
  answer(tab, house("5 Wren Court"), "They said no")
  retype(tab, "Eve", address_field, "5 Wren Court")
  expect results(tab)[4] == "Withdrawn" and figures(tab) == "5 4 4"
  retype(tab, "Eve", address_field, "9 Birch Street")
  expect results(tab)[4] == "Not affected"
}

test "two tabs put their signatures and refusals in one order" {
  set_time_limit(120s)
  (first, second) = (four_have_signed(), test_tabs.open_tab("/"))
  first.click(house("4 Wren Court"))
  first.type("Who's signing?", "Gus")
  answer(second, house("4 Wren Court"), "They said no")
  expect figures(first) == "5 4 3"
  first.click("Sign")
  expect results(second)[3..] == ["Withdrawn", "Counts"]
  answer(second, house("4 Wren Court"), "They said no")
  expect results(first)[3..] == ["Withdrawn", "Withdrawn"]
}

test "“Nobody's home” replaces a refusal, but doesn't bring back the signature" {
  set_time_limit(120s)
  tab = four_have_signed()
  answer(tab, house("1 Wren Court"), "They said no")
  answer(tab, house("1 Wren Court"), "Nobody's home")
  expect results(tab)[0] == "Withdrawn" and figures(tab) == "5 4 3"
  expect stamp(tab) == "Draft" and printed_answers(tab)[0] == "Nobody was home"
  expect printed(tab, "tbody td:first-child") == ["1 Wren Court", "5 Wren Court"]
}
