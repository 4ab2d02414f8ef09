// When two names count as the same.
import unicode
import server/account as logins

// Two names have the same key if they differ only in case, in spacing, in characters that aren't
// drawn, or in how a letter is encoded. Letters that only look alike, such as I and l, still
// differ.
pub fn key_of(name: Str) -> Text {
  var drawn = ""
  for char in unicode.nfkc(name).chars {
    if leaves_a_mark(char) { drawn.push_char(char) }
  }

  unicode.name_key(drawn)
}

// Unicode counts U+2800, a braille cell with no dots, as a symbol.
fn leaves_a_mark(char: Char) -> Bool {
  unicode.is_printable(char)
    and not unicode.is_default_ignorable(char)
    and char is not ' ' | '\u{2800}'
}

// Some of those reorder the rest, so that a name is drawn as one that has another key.
pub fn has_hidden_character(name: Str) -> Bool { not logins.is_visible_name(unicode.trim(name)) }
