// The names that people give to teams, places and themselves.
import unicode

// Such as a soft hyphen, or a space of no width.
fn is_invisible(letter: Char) -> Bool { unicode.is_default_ignorable(letter) }

// A name that isn't blank may still have only spaces and invisible characters.
pub fn is_visible(name: Str) -> Bool {
  for letter in name.chars {
    if not letter.is_space() and not is_invisible(letter) { return true }
  }

  false
}

// Names that read the same have the same key, whatever their case, spacing or invisible characters.
pub fn key_of(name: Str) -> Text {
  var visible = ""
  for letter in name.chars {
    if not is_invisible(letter) { visible.push_char(letter) }
  }

  unicode.name_key(unicode.words(visible).join(" "))
}
