// Where a business is: a country, and perhaps a town in it.
import unicode
import ./countries { Country }
import ./names { Label, label_of, Location, TownName }

// A place as it's entered and saved, which may be blank. `country` is the name of a Country's case,
// since the field that picks one holds text.
pub data TypedPlace { country: Text? = none, town: TownName = "" }

// Towns are told apart by `town_key`, which is empty if there's no town.
pub data Place { country: Country, town: Label = "", town_key: Text = "" }

// Returns none if it has no country. A town that nobody could see is a blank.
pub fn TypedPlace.place(self) -> Place? {
  country = try Country.from_name(try @country)
  if not names.is_visible(@town) { return Place { country } }
  Place { country, town: label_of(@town), town_key: names.key_of(@town) }
}

pub fn Place.typed(self) -> TypedPlace { TypedPlace { country: @country.name, town: @town } }

pub fn Place.has_town(self) -> Bool { not @town_key.is_empty() }

// A place with only a country is in that country, and in none of its towns.
pub fn Place.contains(self, other: Place) -> Bool {
  @country == other.country and (not @has_town() or @town_key == other.town_key)
}

// The town without its country, or else the country.
pub fn Place.name(self) -> Text {
  if @has_town() { @town } else { @country.label }
}

pub fn Place.label(self) -> Text {
  if @has_town() { "{@town}, {@country.label}" } else { @country.label }
}

// Reads what was typed under Location, before the form asked for a place.
pub fn in_location(location: Location) -> TypedPlace? {
  (before, after) = location.cut_last(',')
  (town, ending) = if after is some(ending) { (before, ending) } else { ("", before) }
  country = Country.all[try country_keys.find(names.key_of(ending))]
  TypedPlace { country: country.name, town: unicode.trim(town) }
}

const country_keys: List<Text> = Country.all.map(country => names.key_of(country.label))
