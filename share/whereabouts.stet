// Where each business in the chain is, going by all that has been said of it.
import unicode
import extra/text_order
import ./chain { Business, Chain, Source }
import ./countries { Country }
import ./names { Label }
import ./place { Place }

// ## The rule

// Whether a customer in the chain gives this place for the business.
spec fn is_said(customers: [Business], position: Int, place: Place) -> Bool {
  any customer in customers { gives(customer.sources(), position, place) }
}

spec fn gives(sources: [Source], position: Int, place: Place) -> Bool {
  any source in sources { source.position == position and source.said_place == place }
}

// Whether `place` is the brand's setting, or else the business's own answer, or else as much as its
// customers agree on.
pub spec fn is_place_of(chain: Chain, position: Int, place: Place?) -> Bool {
  business = chain.businesses[position]
  if business.set_place is not none { return place == business.set_place }
  if business.own_place is not none { return place == business.own_place }
  any said: List<Place> {
    (every it: Place { said.has(it) == is_said(chain.businesses, position, it) })
      and is_agreed(said, place)
  }
}

spec fn is_agreed(said: [Place], place: Place?) -> Bool {
  countries_differ = any a in said {
    any b in said { a.country != b.country }
  }

  towns_differ = any a in said {
    any b in said { a.has_town() and b.has_town() and a.town_key != b.town_key }
  }

  if said.is_empty() or countries_differ { return place is none }
  if towns_differ or every it in said { not it.has_town() } {
    return place == Place { country: said[0].country }
  }

  place is some(town) and town.has_town() and said.has(town)
}

// ## Working it out

// Gives each business's place, by its position.
pub fn places(chain: Chain) -> List<Place?> {
  claim result.size == chain.businesses.size
  claim every i in 0..result.size { is_place_of(chain, i, result[i]) }

  said = said_of_each(chain)
  chain.positions().map(i => {
    business = chain.businesses[i]
    business.set_place else business.own_place else agreed(said[i])
  })
}

// The places that customers have given for each business.
fn said_of_each(chain: Chain) -> List<List<Place>> {
  claim result.size == chain.businesses.size
  claim every i in 0..result.size {
    every place: Place { result[i].has(place) == is_said(chain.businesses, i, place) }
  }

  var said = List.filled(chain.businesses.size, List<Place>())
  for at, customer in chain.businesses {
    invariant said.size == chain.businesses.size and every i in 0..said.size {
      every place: Place {
        said[i].has(place) == is_said(chain.businesses[..at], i, place)
      }
    }

    sources = customer.sources()
    for row, source in sources {
      invariant said.size == chain.businesses.size and every i in 0..said.size {
        every place: Place {
          said[i].has(place)
            == (is_said(chain.businesses[..at], i, place) or gives(sources[..row], i, place))
        }
      }

      if source.said_place is some(place) { said[source.position].push(place) }
    }
  }

  said
}

// As much of a place as nobody contradicts.
fn agreed(said: [Place]) -> Place? {
  claim is_agreed(said, result)

  // A business never closes with a town or a country that one of its customers puts it outside.
  claim if result is some(place) {
    every it in said { place.contains(it) or it.contains(place) }
  }

  country = (try said.first()).country
  if said.any(it => it.country != country) { return none }
  towns = said.filter(it => it.has_town())
  first = towns.first() else return Place { country }
  if towns.any(it => it.town_key != first.town_key) { return Place { country } }
  spelling = best_spelling(towns.map(it => it.town))
  towns.first_where(it => it.town == spelling) else panic("the best spelling is one of them")
}

// ## Towns and countries

// A town or a country, and the positions of the businesses in it.
pub data Area { place: Place, members: List<Int> }

// Every town and every country that has a business in it, in alphabetical order.
pub fn areas(chain: Chain) -> List<Area> {
  claim every area in result {
    has_its_members(area, places(chain)) and area.members.size > 0
  }

  claim result.all_distinct(area => (area.place.country, area.place.town_key))
  claim every known in places(chain) {
    if known is some(place) {
      has_area(result, place.country, "") and has_area(result, place.country, place.town_key)
    }
  }

  found = places(chain)
  unnamed_areas(found).map(unnamed => area_of(unnamed, found)).sorted_by(area => {
    (text_order.sort_key(area.place.name()), text_order.sort_key(area.place.country.label))
  })
}

// Each town and each country once, with no spelling for a town.
fn unnamed_areas(found: [Place?]) -> List<Place> {
  claim result.all_distinct(it => (it.country, it.town_key))
  claim every area in result {
    any i in 0..found.size { found[i] is some(place) and area.contains(place) }
  }

  claim every known in found {
    if known is some(place) {
      result.has(Place { country: place.country }) and result.has(Place { ..place, town: "" })
    }
  }

  var unnamed = Set<Place>()
  for at, known in found {
    invariant every area in unnamed {
      area.town == ""
        and any i in 0..found.size { found[i] is some(place) and area.contains(place) }
    }

    invariant every earlier in found[..at] {
      if earlier is some(place) {
        unnamed.has(Place { country: place.country }) and unnamed.has(Place { ..place, town: "" })
      }
    }

    place = known else continue
    _ = unnamed.add(Place { country: place.country })
    _ = unnamed.add(Place { ..place, town: "" })
  }

  unnamed.into_list()
}

spec fn has_area(areas: [Area], country: Country, town_key: Str) -> Bool {
  any area in areas {
    area.place.country == country and area.place.town_key == town_key
  }
}

// A country has every business in it, and a town has only those that are known to be in that town.
spec fn has_its_members(area: Area, found: [Place?]) -> Bool {
  Place { country, town_key, .. } = area.place
  area.members == range_list(0, found.size).filter(i => {
    found[i] is some(place)
      and place.country == country
      and (town_key == "" or place.town_key == town_key)
  })
}

fn area_of(unnamed: Place, found: [Place?]) -> Area {
  claim has_its_members(result, found)
  claim result.place.country == unnamed.country and result.place.town_key == unnamed.town_key

  members = List
    .filled_by(found.size, i => i)
    .filter(i => found[i] is some(place) and unnamed.contains(place))
  if not unnamed.has_town() { return Area { place: unnamed, members } }
  town = best_spelling(members.filter_map(i => found[i]?.town))
  Area { place: Place { ..unnamed, town }, members }
}

// The commonest that isn't all capitals or all small letters, if there is one.
fn best_spelling(spellings: [Label]) -> Label {
  Set.of(spellings).into_list().min_by(spelling => {
    is_one_case = spelling == unicode.upper(spelling) or spelling == unicode.lower(spelling)
    (is_one_case, -spellings.count(it => it == spelling), spelling[..])
  }) else panic("a town has a business in it")
}
