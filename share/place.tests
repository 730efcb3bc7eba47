// Reads "Tirupur, India" or "India", and takes "" for a blank.
pub fn typed_place(label: Str) -> TypedPlace {
  if label.is_empty() { return TypedPlace {} }
  (before, after) = label.cut_text(", ")
  country = Country.all.first_where(it => it.label == (after else before)) else panic("{label}?")
  TypedPlace { country: country.name, town: if after is none { "" } else { before } }
}

fn read_as(location: Location) -> Text { in_location(location)?.place()?.label() else "no place" }

test read_as {
  "Gazipur, bangladesh"         => "Gazipur, Bangladesh"
  "India"                       => "India"
  " INDIA "                     => "India"
  ", India"                     => "India"
  "Unit 4, Gazipur ,Bangladesh" => "Unit 4, Gazipur, Bangladesh"
  "İZMİR, TÜRKİYE"              => "İZMİR, Türkiye"
  "Lae, Papua New Guinea"       => "Lae, Papua New Guinea"
  "near Tirupur"                => "no place"
  "Tirupur India"               => "no place"
  "India, Tirupur"              => "no place"
  "India,"                      => "no place"
  "Izmir, Turkey"               => "no place"
  ""                            => "no place"
}

test "every country is read from an old location, in any case" {
  expect Country.all.size == 250
  for country in Country.all {
    for name in [Text(country.label), unicode.upper(country.label), unicode.lower(country.label)] {
      expect read_as(name) == country.label
      expect read_as("A town, {name}") == "A town, {country.label}"
    }
  }
}

test "any old location can be read, and its town fits" (town: Location, has_country: Bool) {
  location = Location.of(if has_country { "{town},Peru" } else { town }) else return
  if has_country { expect in_location(location)?.country == "peru" }
  expect (in_location(location)?.town else "").size <= location.size
}

test "a town that nobody could see is a blank, and a town alone is no place" {
  town: TownName = each("", " ", "\u{200b}", "\u{2800}")
  expect TypedPlace { country: "india", town }.place() == Place { country: :india }
  expect TypedPlace { country: each(none, some(Text("atlantis"))), town: "Erode" }.place() is none
}
