// Refuses a name that nobody could see, or a town without a country, wherever it's typed.
import calls
import ../share/countries { Country }
import ../share/names
import ../share/place { TypedPlace }

pub fn check_visible(name: Str, field: Str? = none) {
  claim succeeds == names.is_visible(name)

  if not names.is_visible(name) {
    fail calls.invalid("Enter a name that can be seen.", field: field)
  }
}

pub fn check_place(typed: TypedPlace, field: Str) {
  if typed.country is some(country) and Country.from_name(country) is none {
    fail calls.invalid("Choose a country from the list.", field: "{field}.country")
  }

  if typed.country is none and names.is_visible(typed.town) {
    fail calls.invalid("Choose this town's country too.", field: "{field}.town")
  }
}
