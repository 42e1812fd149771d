import ./larkfield { town }

fn matched(written: Str) -> Text? { household(town, written)?.text() }

test "every address matches its own household" {
  for home in town.homes { expect household(town, home.address.text()) == home.address }
}

test "the usual ways of writing an address all match" {
  written = each(
    "14 Maple St.",
    "14 maple",
    " MAPLE STREET 14 ",
    "No. 14, Maple St, Larkfield",
    "14\u{a0}Maple",
  )
  expect matched(written) == "14 Maple Street"
}

test "a unit can be written in several ways" {
  written = each("11b Maple St", "11-B Maple", "Apt B, 11 Maple Street", "11 Maple St #B")
  expect matched(written) == "11B Maple Street"
}

test "an address that fits two households matches neither" {
  expect candidates(town, "3 Maple").map(it => it.text()) == ["3 Maple Street", "3 Maple Court"]
  expect candidates(town, "11 Maple St").map(it => it.door()) == ["11A", "11B"]
  expect matched("3 Maple") is none and matched("11 Maple St") is none
}

test "a near miss matches nothing" {
  written = each(
    "",
    "14",
    "Wren Court",
    "6 Wren Court",
    "1 Wren Street",
    "14 Maple Court",
    "14A Maple St",
    "12-14 Maple St",
    "14 Mapel St",
    "99999999999999999999 Wren Ct",
  )
  expect candidates(town, written).is_empty()
}

test "a half-typed address is completed" {
  expect completions(town, "3 ma") == ["3 Maple Street", "3 Maple Court"]
  expect completions(town, "3 maple ct") == ["3 Maple Court"]
  expect completions(town, " ").is_empty()
}
