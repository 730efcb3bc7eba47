// Which towns to offer as one is typed, so that people pick a spelling instead of making another.
import text_search
import extra/text_order
import ./chain { Chain }
import ./countries { Country }
import ./names
import ./place { Place, TypedPlace }
import ./whereabouts

const most_offered = 8

// What a form's fields can offer. `on_form` has what's typed in each of its places.
pub data Known { on_places: List<Place> = [], on_form: List<TypedPlace> = [] }

// Leaves out a field's own place, but not the same one in another field.
pub fn Known.typed_elsewhere(self, own: TypedPlace?) -> List<TypedPlace> {
  at = @on_form.find_where(it => own == it) else return @on_form
  @on_form[..at] + @on_form[at + 1..]
}

// The towns that Places lists, as it spells them.
pub fn on_places(chain: Chain) -> List<Place> {
  whereabouts.areas(chain).map(area => area.place).filter(place => place.has_town())
}

// If `known` has a town twice, its first spelling is offered.
pub fn offers(known: [Place], country: Country?, typed: Str) -> List<Place> {
  claim result.size <= 8 and result.all_distinct(it => (it.country, it.town_key))
  claim every town in result { known.has(town) and fits(town, country, typed) }
  claim every i in 1..result.size { rank(result[i - 1], typed) <= rank(result[i], typed) }

  // A town is left out only for eight that come no later.
  claim every town in known {
    if fits(town, country, typed) and not has_town(result, town) {
      result.size == 8 and every offer in result { rank(offer, typed) <= rank(town, typed) }
    }
  }

  // Picking an offer never changes a country that was chosen.
  claim if country is some(chosen) {
    every town in result { town.country == chosen }
  }

  search = text_search.fold(names.key_of(typed))
  if search.is_empty() { return [] }
  fitting = known.filter(it => {
    (country is none or country == it.country) and text_search.fold(it.town_key).contains(search)
  })

  found = once_each(fitting).sorted_by(it => order_of(it, search))
  prove every town in known {
    if fits(town, country, typed) { fitting.has(town) }
  }

  prove every town in fitting { has_town(found, town) }
  prove every i in 0..found.size {
    every j in i..found.size { rank(found[i], typed) <= rank(found[j], typed) }
  }

  found[..min(found.size, most_offered)]
}

spec fn fits(town: Place, country: Country?, typed: Str) -> Bool {
  search = text_search.fold(names.key_of(typed))
  search != ""
    and text_search.fold(town.town_key).contains(search)
    and (country is none or country == town.country)
}

spec fn rank(town: Place, typed: Str) -> (Bool, Text, Text) {
  begins = text_search.fold(town.town_key).starts_with(text_search.fold(names.key_of(typed)))
  (not begins, text_order.sort_key(town.town_key), text_order.sort_key(town.country.label))
}

spec fn has_town(towns: [Place], town: Place) -> Bool {
  any it in towns { it.country == town.country and it.town_key == town.town_key }
}

fn order_of(town: Place, search: Str) -> (Bool, Text, Text) {
  (
    not text_search.fold(town.town_key).starts_with(search),
    text_order.sort_key(town.town_key),
    text_order.sort_key(town.country.label),
  )
}

fn once_each(towns: [Place]) -> List<Place> {
  claim result.all_distinct(it => (it.country, it.town_key))
  claim every town in result { towns.has(town) }
  claim every town in towns { has_town(result, town) }

  var seen = Set<(Country, Text)>(), kept = List<Place>()
  for town in towns {
    if seen.add((town.country, town.town_key)) { kept.push(town) }
  }

  kept
}
