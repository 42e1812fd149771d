// The parts of the form, and which of them is open.
import ./press

pub table Section | title: Str {
  barricades      | "Barricades"
  party           | "Party"
  signatures      | "Signatures"
  doors           | "Doors"
  application     | "Application"
}

pub var current = Section.barricades
pub live next: Section? = Section.all.get(Int(@current) + 1)

pub fn open(section: Section) {
  press.cancel()
  @current = section
}

// Opens a section from a button that may be far down the page.
pub fn go_to(section: Section) {
  open(section)
  Window.scroll_to("top")
}
