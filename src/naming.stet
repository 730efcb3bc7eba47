// Refuses a name that nobody could see, wherever it's typed.
import calls
import ../share/names

pub fn check_visible(name: Str, field: Str? = none) {
  claim succeeds == names.is_visible(name)

  if not names.is_visible(name) {
    fail calls.invalid("Enter a name that can be seen.", field: field)
  }
}
