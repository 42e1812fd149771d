// Tells whether two names are the same. That decides which lines a paste leaves out, as well as
// which signatures get the warning about a shared name.
import unicode

// Two names are the same if they differ only in case, or in extra spaces.
pub fn compared_name(name: Str) -> Text { unicode.words(unicode.name_key(name)).join(" ") }
