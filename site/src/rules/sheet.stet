// Reads a list of signatures that was pasted from a message or a spreadsheet.
import unicode

pub data Line { name: Text, address: Text }
pub data IncompleteLine { number: Int }

// Each line has a name, and then an address after a tab or a comma.
pub fn parse(text: Str) -> List<Line> {
  var lines = List<Line>()
  for index, padded in text.lines() {
    // A tab at the end is only an empty column, but one at the start is where the name should be.
    (line, _) = unicode.split_suffix_where(padded, character => character.is_space())
    if unicode.trim(line).is_empty() { continue }
    (before, after) = line.cut(if line.has('\t') { '\t' } else { ',' })
    (name, address) = (unicode.trim(before), unicode.trim(after else ""))
    if name.is_empty() or address.is_empty() { fail IncompleteLine { number: index + 1 } }
    lines.push(Line { name, address })
  }

  lines
}

expect parse("Ada, Apt B, 11 Maple\r\n\n") == [Line { name: "Ada", address: "Apt B, 11 Maple" }]
expect parse("Okafor, Ada\t1 Wren") == [Line { name: "Okafor, Ada", address: "1 Wren" }]
expect parse("Ada, 1 Wren\n\nBen") fails IncompleteLine { number: 3 }
expect parse(", 1 Wren") fails IncompleteLine { number: 1 }
