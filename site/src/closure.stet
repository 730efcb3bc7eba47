// What closing some businesses and places means for each business, in the screens' terms.
import ../../share/chain { Business, Chain, Material }
import ../../share/names
import ../../share/place { Place }
import ../../share/whereabouts

// A business or a place that can be closed. `id` stands for it in a link, and `name` in a sentence.
// `detail` tells it from another with the same label.
pub data Closable { key id: Text, name: Text, label: Text, detail: Text, positions: List<Int> }

pub fn closable_business(chain: Chain, position: Int) -> Closable {
  Business { id, name, address, .. } = chain.businesses[position]
  Closable { id, name, label: name, detail: address, positions: [position] }
}

// This goes by a town's key, so that a link lasts when the town is spelled in other capitals.
pub fn id_of_place(place: Place) -> Text {
  if place.has_town() { "{place.country.name}:{place.town_key}" } else { place.country.name }
}

// The chain's towns and countries, and then its businesses.
pub fn closables(chain: Chain) -> List<Closable> {
  areas = whereabouts.areas(chain).map(area => {
    kind = if area.place.has_town() { "Town" } else { "Country" }
    Closable {
      id: id_of_place(area.place),
      name: area.place.name(),
      label: area.place.label(),
      detail: "{kind} with {area.members.size.with_noun("business", "businesses")}",
      positions: area.members,
    }
  })

  businesses = chain.positions().map(position => closable_business(chain, position))
  areas + businesses.sorted_by(it => it.name.lower_ascii())
}

pub table Effect | label: Str {
  closed         | "Closes"
  stopped        | "Stops"
  strained       | "Uses another source"
  untouched      | "Carries on"
}

// `closed` has the positions that `chosen` covers, once each. `effects` and `is_stopped` have an
// item for each business in the chain.
pub data Closure {
  chosen: List<Closable>,
  closed: List<Int>,
  is_stopped: List<Bool>,
  effects: List<Effect>,
}

pub fn closure_of(chain: Chain, chosen: List<Closable>) -> Closure {
  closed = Set.of(chosen.flat_map(it => it.positions)).into_list()
  is_stopped = chain.stopped_by(closed)
  effects = chain.positions().map(position => {
    if closed.has(position) { return Effect.closed }
    if is_stopped[position] { return :stopped }
    has_lost_a_source = chain.businesses[position].materials.any(it => it.has_any(is_stopped))
    if has_lost_a_source { :strained } else { :untouched }
  })

  Closure { chosen, closed, is_stopped, effects }
}

// The business that was chosen, if that's all that was.
pub fn Closure.only_business(self, chain: Chain) -> Business? {
  [only] = @chosen else return none
  chain.businesses.first_where(it => it.id == only.id)
}

// The materials that a business would have no source left for.
pub fn Closure.missing_at(self, business: Business) -> List<Material> {
  business.materials.filter(material => material.is_cut_off(@is_stopped))
}

// ## In a link

// With no ids at all, a link opens on the worst closure. So an empty closure has this one.
pub const nothing_id = "nothing"

// `ignored` counts the ids that stand for nothing in the chain.
pub data Linked { chosen: List<Closable>, ignored: Int }

pub fn read_link(chain: Chain, offered: [Closable], ids: [Text]) -> Linked {
  var linked = Linked { chosen: [], ignored: 0 }
  for id in Set.of(
    ids.filter(it => it != "" and it != nothing_id).map(it => current_id(chain, it))
  ) {
    if offered.first_where(it => it.id == id) is some(found) {
      linked.chosen.push(found)
    } else {
      linked.ignored += 1
    }
  }

  linked
}

// A link from an earlier release may have a town under a key that's since been joined to another.
fn current_id(chain: Chain, id: Str) -> Text {
  (country, some(town_key)) = id.cut(':') else return kept_id(chain, id)
  "{country}:{names.key_of(town_key)}"
}

// A merged business stands for the one that was kept.
pub fn kept_id(chain: Chain, id: Str) -> Text {
  chain.businesses.first_where(it => it.duplicates.any(duplicate => duplicate.id == id))?.id else id
}
