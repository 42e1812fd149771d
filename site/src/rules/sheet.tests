table Blank | text: Str {
  tab       | "\t"
  space     | " "
  no_break  | "\u{a0}"
}

// Each pair reads back the same from either kind of line.
const signers: List<(Text, Text)> = [("Ada", "1 Wren"), ("Zoë de Witt", "Apt B, 11 Maple St.")]

data Written { is_second_signer: Bool, has_tab: Bool, ending: List<Blank> }

test "a list reads back as it was written, whatever blanks end its lines" (list: List<Written>) {
  line_break = each("\n", "\r\n")
  var text = "", expected = List<Line>()
  for line in list {
    (name, address) = signers[if line.is_second_signer { 1 } else { 0 }]
    text.add(name + (if line.has_tab { "\t" } else { ", " }) + address)
    text.add(line.ending.map(it => it.text).join("") + line_break)
    expected.push(Line { name, address })
  }

  expect parse(text) == expected
}

test "blanks at its end don't make up for what a line lacks" (ending: List<Blank>) {
  line = each("Ada", "Ada,", ", 1 Wren", "\t1 Wren", "\tCy, 3 Wren", " \tCy\t3 Wren")
  expect parse(line + ending.map(it => it.text).join("")) fails IncompleteLine { number: 1 }
}
