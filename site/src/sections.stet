// The parts of the form, and which of them is open.
pub table Section | title: Str {
  barricades      | "Barricades"
  signatures      | "Signatures"
  doors           | "Doors"
  party           | "Party"
  application     | "Application"
}

pub var current = Section.barricades

pub fn open(section: Section) { @current = section }
