// Compares names by how they look, since text that's pasted often has characters that don't show.
import unicode

// Leaves out the invisible characters. Tags stay, since they tell one flag from another.
pub fn visible(text: Str) -> Text {
  var seen = ""
  for char in text.chars {
    is_tag = char is '\u{e0020}'..='\u{e007f}'
    if is_tag or not unicode.is_default_ignorable(char) { seen.push_char(char) }
  }

  seen
}

// Two names have the same key if they differ only in case, spacing or invisible characters.
pub fn key(name: Str) -> Text { unicode.name_key(unicode.words(visible(name)).join(" ")) }

expect key(" Sales\u{a0} CALL\u{200b}") == "sales call"
expect key("Sales call") != key("Salescall")
expect key("\u{1f3f4}\u{e0065}\u{e007f}") != key("\u{1f3f4}\u{e0073}\u{e007f}")
