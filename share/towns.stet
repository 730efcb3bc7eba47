// Which towns to offer as one is typed, so that people pick a spelling instead of making another.
import text_search
import extra/text_order
import ./chain { Chain }
import ./countries { Country }
import ./names
import ./place { Place, TypedPlace }
import ./whereabouts

const most_offered = 8

// What a form's fields can offer. `on_form` has what's typed in each of its places.
pub data Known { on_places: List<Place> = [], on_form: List<TypedPlace> = [] }

// Leaves out a field's own place, but not the same one in another field.
pub fn Known.typed_elsewhere(self, own: TypedPlace?) -> List<TypedPlace> {
  at = @on_form.find_where(it => own == it) else return @on_form
  @on_form[..at] + @on_form[at + 1..]
}

// The towns that Places lists, as it spells them.
pub fn on_places(chain: Chain) -> List<Place> {
  whereabouts.areas(chain).map(area => area.place).filter(place => place.has_town())
}

// If `known` has a town twice, its first spelling is offered.
pub fn offers(known: [Place], country: Country?, typed: Str) -> List<Place> {
  search = text_search.fold(names.key_of(typed))
  if search.is_empty() { return [] }
  found = once_each(known.filter(it => {
    (country is none or country == it.country) and text_search.fold(it.town_key).contains(search)
  })).sorted_by(it => order_of(it, search))

  found[..min(found.size, most_offered)]
}

fn order_of(town: Place, search: Str) -> (Bool, Text, Text) {
  (
    not text_search.fold(town.town_key).starts_with(search),
    text_order.sort_key(town.town_key),
    text_order.sort_key(town.country.label),
  )
}

fn once_each(towns: [Place]) -> List<Place> {
  var seen = Set<(Country, Text)>(), kept = List<Place>()
  for town in towns {
    if seen.add((town.country, town.town_key)) { kept.push(town) }
  }

  kept
}
