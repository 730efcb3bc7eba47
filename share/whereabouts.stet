// Where each business in the chain is, going by all that has been said of it.
import ./chain { Chain }
import ./place { Place }

// Gives each business's place, by its position.
pub fn places(chain: Chain) -> List<Place?> {
  said = said_of_each(chain)
  chain.positions().map(i => {
    business = chain.businesses[i]
    business.set_place else business.own_place else agreed(said[i])
  })
}

// The places that customers have given for each business.
fn said_of_each(chain: Chain) -> List<List<Place>> {
  var said = List.filled(chain.businesses.size, List<Place>())
  for customer in chain.businesses {
    for source in customer.sources() {
      if source.said_place is some(place) { said[source.position].push(place) }
    }
  }

  said
}

// As much of a place as nobody contradicts.
fn agreed(said: [Place]) -> Place? {
  country = (try said.first()).country
  if said.any(it => it.country != country) { return none }
  town = said.first_where(it => it.has_town()) else return Place { country }
  if said.any(it => it.has_town() and it.town_key != town.town_key) { return Place { country } }
  town
}
