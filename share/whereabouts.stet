// Where each business in the chain is, going by all that has been said of it.
import unicode
import extra/text_order
import ./chain { Chain }
import ./countries { Country }
import ./names { Label }
import ./place { Place }

// Gives each business's place, by its position.
pub fn places(chain: Chain) -> List<Place?> {
  said = said_of_each(chain)
  chain.positions().map(i => {
    business = chain.businesses[i]
    business.set_place else business.own_place else agreed(said[i])
  })
}

// The places that customers have given for each business.
fn said_of_each(chain: Chain) -> List<List<Place>> {
  var said = List.filled(chain.businesses.size, List<Place>())
  for customer in chain.businesses {
    for source in customer.sources() {
      if source.said_place is some(place) { said[source.position].push(place) }
    }
  }

  said
}

// As much of a place as nobody contradicts.
fn agreed(said: [Place]) -> Place? {
  country = (try said.first()).country
  if said.any(it => it.country != country) { return none }
  town = said.first_where(it => it.has_town()) else return Place { country }
  if said.any(it => it.has_town() and it.town_key != town.town_key) { return Place { country } }
  town
}

// ## Towns and countries

// A town or a country, and the positions of the businesses in it.
pub data Area { place: Place, members: List<Int> }

// Every town and every country that has a business in it, in alphabetical order.
pub fn areas(chain: Chain) -> List<Area> {
  found = places(chain)
  var keys = Set<(Country, Text)>()
  for place in found.filter_map(it => it) {
    _ = keys.add((place.country, ""))
    _ = keys.add((place.country, place.town_key))
  }

  keys.into_list()
    .map(((country, town_key)) => area_of(Place { country, town_key }, found))
    .sorted_by(area => {
      (text_order.sort_key(area.place.name()), text_order.sort_key(area.place.country.label))
    })
}

fn area_of(unnamed: Place, found: [Place?]) -> Area {
  members = List
    .filled_by(found.size, i => i)
    .filter(i => found[i] is some(place) and unnamed.contains(place))
  if not unnamed.has_town() { return Area { place: unnamed, members } }
  town = best_spelling(members.filter_map(i => found[i]?.town))
  Area { place: Place { ..unnamed, town }, members }
}

// The commonest that isn't all capitals or all small letters, if there is one.
fn best_spelling(spellings: [Label]) -> Label {
  Set.of(spellings).into_list().min_by(spelling => {
    is_one_case = spelling == unicode.upper(spelling) or spelling == unicode.lower(spelling)
    (is_one_case, -spellings.count(it => it == spelling), spelling[..])
  }) else panic("a town has a business in it")
}
