import test_tabs { BrowserTab, css, open_tab, role }
import ../scenes { open_example, open_wren_court }
import ../steps { address_field, figures, paste, sign }

with test_tabs

test "each signature says whether it counts, and why not" {
  set_time_limit(120s)
  tab = open_wren_court()
  sign(tab, "Ada", "1 Wren Court")
  sign(tab, "Ben", "1 wren ct.")
  sign(tab, "Cy", "14 Maple Street")
  sign(tab, "Di", "3 Maple")
  sign(tab, "Ed", "9 Wren")
  expect figures(tab) == "5 4 1" and tab.count(css(".squares .agreed")) == 1
  expect tab.texts(css("td .badge"))
    == ["No such address", "Which home?", "Not affected", "Same household", "Counts"]
  expect tab.is_visible("“3 Maple” → 3 Maple Street or 3 Maple Court")
}

test "a signature stops counting when the barricade moves past its home" {
  set_time_limit(120s)
  tab = open_wren_court()
  for number in 1..=4 { sign(tab, "Neighbor {number}", "{number} Wren") }
  expect figures(tab) == "5 4 4" and tab.is_visible("Enough households have agreed.")
  tab.click("Barricades")
  tab.type("Place of barricade 1", "50 m north of Maple Street")
  expect figures(tab) == "3 3 2" and tab.is_visible("1 more household has to agree.")
}

test "a household still counts when one of its two signatures is removed" {
  tab = open_wren_court()
  sign(tab, "Ada", "1 Wren")
  sign(tab, "Ben", "1 Wren")
  tab.click("Remove Ada")
  expect figures(tab) == "5 4 1" and tab.texts(css("td .badge")) == ["Counts"]
}

test "a misspelled address counts once it's corrected" {
  set_time_limit(120s)
  tab = open_wren_court()
  sign(tab, "Ada", "1 Wern Court")
  for button in ["Cancel", "Save"] {
    expect figures(tab) == "5 4 0"
    tab.click("Correct Ada")
    tab.type(address_field, "1 wr")
    tab.click(role(:option, "1 Wren Court"))
    tab.click(button)
  }

  expect figures(tab) == "5 4 1" and tab.texts(css(".signer small")) == ["1 Wren Court"]
}

test "half a signature is refused, and what was typed stays" {
  tab = open_tab("/")
  sign(tab, "Ada", " ")
  expect tab.is_visible("A signature needs both a name and an address.")
  expect tab.value("Name") == "Ada" and tab.is_visible("Nobody has signed yet.")
}

test "a correction doesn't overwrite a signature that another tab has added meanwhile" {
  set_time_limit(120s)
  (first, second) = (open_tab("/"), open_tab("/"))
  sign(first, "Cy", "3 Wren Court")
  sign(first, "Ada", "1 Wern Court")
  first.click("Correct Ada")
  second.click("Signatures")
  second.click("Remove Ada")
  sign(second, "Ben", "2 Wren Court")
  first.type(address_field, "1 Wren Court")
  first.press("enter")
  expect second.texts(css(".signer")) == ["Ben 2 Wren Court", "Cy 3 Wren Court"]
  expect first.is_visible(
    "Another tab has changed that signature, so your correction wasn't saved."
  )
}

fn found_by(tab: BrowserTab, search: Str) -> List<Text> {
  tab.type("Find a name or an address", search)
  tab.texts(css(".signer"))
}

test "a search finds a household's signatures however they were written, and no others" {
  set_time_limit(120s)
  tab = open_example()
  tab.click("Signatures")
  expect found_by(tab, "7 Maple Court") == ["Ravi Shah “7 maple ct” → 7 Maple Court"]
  expect found_by(tab, "Sam") == ["Sam Adeyemi 1 Mill Lane"]
}

test "a search finds exactly the rows whose name and address show its words" {
  set_time_limit(120s)
  tab = open_example()
  tab.click("Signatures")
  tab.type("Rows per page", "50")
  rows = tab.texts(css(".signer"))
  expect rows.size == 28

  // The streets in full and cut short, and pieces of each result's name.
  for search in ["Street", "Court", "Lane", "Ln", "11B", "count", "house", "ted", "big", "own"] {
    expect found_by(tab, search)
      == rows.filter(row => row.lower_ascii().contains(search.lower_ascii()))
  }
}

const namesake_warning = "Same name at another address"

// Whether each row has the warning, oldest first.
fn warnings(tab: BrowserTab) -> List<Bool> {
  tab.texts(css("tbody tr")).reversed().map(row => row.contains(namesake_warning))
}

// The button for the signature in a row, where the newest is in the first.
fn button_in(row: Int, verb: Str) -> Text { css("tbody tr:nth-child({row}) [aria-label^={verb}]") }

test "a name at two addresses counts at both, with a warning that follows every change" {
  set_time_limit(120s)
  tab = open_wren_court()
  sign(tab, "Otis Bell", "1 Wren Court")
  sign(tab, "otis  BELL", "2 Wren Ct")
  sign(tab, "Mei Tanaka", "3 Wren Court")
  sign(tab, "Mei Tanaka", "3 wren ct")
  expect tab.texts(css("td .badge")) == ["Same household", "Counts", "Counts", "Counts"]
  expect warnings(tab) == [true, true, false, false] and figures(tab) == "5 4 3"

  sign(tab, "Mei Tanaka", "3 Maple")
  expect warnings(tab) == [true, true, false, false, false]

  tab.click(button_in(1, "Correct"))
  tab.type(address_field, "9 Birch Street")
  tab.press("enter")
  expect warnings(tab) == [true, true, true, true, true] and figures(tab) == "5 4 3"

  tab.click(button_in(4, "Remove"))
  expect warnings(tab) == [false, true, true, true] and figures(tab) == "5 4 2"
  tab.click("Undo")
  expect warnings(tab) == [true, true, true, true, true]
  tab.click("Undo")
  expect warnings(tab) == [true, true, false, false, false] and figures(tab) == "5 4 3"
}

test "the warning about a name isn't searched or printed" {
  set_time_limit(120s)
  tab = open_tab("/")
  paste(tab, "Ada, 1 Wren Court\nAda, 2 Wren Court")
  expect found_by(tab, "another").is_empty()

  // It's still there when the other signature is out of sight.
  expect found_by(tab, "2 Wren") == ["Ada 2 Wren Court"] and tab.is_visible(namesake_warning)
  tab.set_printing(true)
  expect tab.is_visible(css(".signer")) and not tab.is_visible(namesake_warning)
}

test "a long result leaves room on a phone for the signature's buttons" {
  set_time_limit(120s)
  tab = open_example(window: (360, 740))
  steps.set_time(tab, date: "2027-04-10")
  tab.click("Signatures")
  button = tab.bounding_box("Remove Emeka Okafor")
  expect tab.is_visible("Signed for another time") and button.x + button.width <= 360.0
}
