// Refusing a name that can't be seen, in the words in which its type refuses a blank one. The types
// can't do that themselves, since an earlier release may have saved such a name.
import calls
import ../share/beach { Name }
import ../share/names
import ./state { UserName }

pub fn check(name: Name, field: Str) {
  if not names.is_visible(name) {
    fail calls.invalid("Enter a name of up to 30 characters.", field: field)
  }
}

pub fn check_person(name: UserName, field: Str? = none) {
  if not names.is_visible(name) {
    fail calls.invalid("Enter a name of up to 100 characters.", field: field)
  }
}
