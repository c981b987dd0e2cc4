// The names that people give to teams, places and themselves.
import unicode

// A name that isn't blank may still have only spaces and invisible characters.
pub fn is_visible(name: Str) -> Bool {
  for letter in name.chars {
    if not letter.is_space() and not unicode.is_default_ignorable(letter) { return true }
  }

  false
}
