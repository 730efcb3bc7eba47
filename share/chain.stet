// The supply chain as the brand sees it, and what a closure would do to it.
//
// A business is known here by its position in the chain. Each comes after all of its sources, so
// there can't be a loop, and one pass from the start can follow any effect downstream.
import ./names { Label }
import ./place { Place }

// `named_as` is what the customer called this source in its answer, and `said_place` is where it
// said that it is.
pub data Source { position: Size, named_as: Label, said_place: Place? = none }

// The sources are alternatives, so any one of them is enough.
pub data Material { name: Label, sources: List<Source> } where not sources.is_empty()

// Another entry that the brand has said is the same business.
pub data Duplicate { key id: Text, name: Label, address: Text }

// What has become of the form for a business's contact.
pub type Delivery = held | sent | failed

// A business has no materials if it's an origin, or if it hasn't answered.
pub data Business {
  key id: Text,
  name: Label,
  set_place: Place? = none,  // by the brand
  own_place: Place? = none,  // in its own answer
  location: Label = "",      // an old one in its answer, which gives no place
  address: Text = "",
  is_factory: Bool = false,
  delivery: Delivery = :sent,
  asked_at: Moment,
  reminded_at: Moment? = none,
  answered_at: Moment? = none,
  answered_by: Label = "",
  materials: List<Material> = [],
  duplicates: List<Duplicate> = [],
}

pub data Chain { businesses: List<Business> } where is_in_supply_order(businesses)

pub fn is_in_supply_order(businesses: [Business]) -> Bool {
  claim result == every i in 0..businesses.size {
    every material in businesses[i].materials {
      every source in material.sources { source.position < i }
    }
  }

  for i, business in businesses {
    if business.materials.any(it => it.sources.any(source => source.position >= i)) { return false }
  }

  true
}

// ## What the brief says

// A business stops only when it closes, or every listed source of one of its materials has stopped.
pub spec fn Chain.stops(self, closed: [Int], position: Int) -> Bool {
  require 0 <= position < @businesses.size
  decreases position

  closed.has(position) or any material in @businesses[position].materials {
    every source in material.sources { @stops(closed, source.position) }
  }
}

// Whether some route leads from one of `suppliers` to this business, alternatives or not.
pub spec fn Chain.draws_on(self, suppliers: [Int], position: Int) -> Bool {
  require 0 <= position < @businesses.size
  decreases position

  suppliers.has(position) or any material in @businesses[position].materials {
    any source in material.sources { @draws_on(suppliers, source.position) }
  }
}

// A closure never raises a false alarm at a business that gets nothing from those that closed.
pub proof fn only_those_downstream_stop(chain: Chain, closed: [Int], position: Int) {
  require 0 <= position < chain.businesses.size
  claim if chain.stops(closed, position) { chain.draws_on(closed, position) }
  decreases position

  prove every earlier in 0..position {
    if chain.stops(closed, earlier) { chain.draws_on(closed, earlier) }
  } by {
    only_those_downstream_stop(chain, closed, earlier)
  }
}

pub proof fn closing_more_saves_nobody(chain: Chain, fewer: [Int], more: [Int], position: Int) {
  require 0 <= position < chain.businesses.size
  require every closed in fewer { more.has(closed) }
  claim if chain.stops(fewer, position) { chain.stops(more, position) }
  decreases position

  prove every earlier in 0..position {
    if chain.stops(fewer, earlier) { chain.stops(more, earlier) }
  } by {
    closing_more_saves_nobody(chain, fewer, more, earlier)
  }
}

// ## Working it out

// Says for each business whether it would stop if those at `closed` did.
pub fn Chain.stopped_by(self, closed: [Int]) -> List<Bool> {
  claim result.size == @businesses.size
  claim every i in 0..result.size { result[i] == @stops(closed, i) }

  var is_stopped = List<Bool>()
  for i, business in @businesses {
    is_stopped.push(
      closed.has(i) or business.materials.any(material => material.is_cut_off(is_stopped))
    )
  }

  is_stopped
}

pub fn Material.is_cut_off(self, is_stopped: [Bool]) -> Bool {
  @sources.all(source => is_stopped[source.position])
}

// Says for each business whether it's one of `suppliers` or lies downstream of one.
pub fn Chain.reached_from(self, suppliers: [Int]) -> List<Bool> {
  claim result.size == @businesses.size
  claim every i in 0..result.size { result[i] == @draws_on(suppliers, i) }

  var is_reached = List<Bool>()
  for i, business in @businesses {
    is_reached.push(
      suppliers.has(i) or business.materials.any(material => material.has_any(is_reached))
    )
  }

  is_reached
}

pub fn Material.has_any(self, is_marked: [Bool]) -> Bool {
  @sources.any(source => is_marked[source.position])
}

// The positions of the other factories that would stop.
pub fn Chain.factories_stopped_by(self, closed: [Int]) -> List<Int> {
  claim result == @other_factories(closed).filter(i => @stops(closed, i))

  // The brand is never left thinking that a factory is safe from a closure that would stop it.
  claim every i in 0..@businesses.size {
    if not closed.has(i) and @businesses[i].is_factory and @stops(closed, i) { result.has(i) }
  }

  is_stopped = @stopped_by(closed)
  @other_factories(closed).filter(i => is_stopped[i])
}

// The positions of the other factories that lie downstream.
pub fn Chain.factories_downstream_of(self, suppliers: [Int]) -> List<Int> {
  claim result == @other_factories(suppliers).filter(i => @draws_on(suppliers, i))

  is_reached = @reached_from(suppliers)
  @other_factories(suppliers).filter(i => is_reached[i])
}

fn Chain.other_factories(self, these: [Int]) -> List<Int> {
  claim result
    == range_list(0, @businesses.size).filter(i => not these.has(i) and @businesses[i].is_factory)

  @positions().filter(i => not these.has(i) and @businesses[i].is_factory)
}

// ## Finding one's way about

pub fn Chain.positions(self) -> List<Int> { List.filled_by(@businesses.size, i => i) }

// A business that supplies no other is in tier 1, and a source is one beyond its farthest customer.
pub fn Chain.tiers(self) -> List<Int> {
  var tiers = List.filled(@businesses.size, 1)
  for i, business in reverse @businesses {
    for source in business.sources() {
      tiers[source.position] = max(tiers[source.position], tiers[i] + 1)
    }
  }

  tiers
}

pub fn Business.sources(self) -> List<Source> { @materials.flat_map(material => material.sources) }

pub fn Business.materials_from(self, supplier: Int) -> List<Material> {
  @materials.filter(material => material.sources.any(source => source.position == supplier))
}

// The positions of a business and of all that it draws on.
pub fn Chain.upstream_of(self, customer: Int) -> List<Int> {
  var is_upstream = List.filled(@businesses.size, false)
  is_upstream[customer] = true
  for i, business in reverse @businesses {
    if not is_upstream[i] { continue }
    for source in business.sources() { is_upstream[source.position] = true }
  }

  @positions().filter(i => is_upstream[i])
}

pub fn Chain.position_of(self, id: Str) -> Int? { @businesses.find_where(it => it.id == id) }

pub fn Chain.factories(self) -> List<Int> { @positions().filter(i => @businesses[i].is_factory) }

pub fn Chain.factories_among(self, positions: [Int]) -> List<Int> {
  positions.filter(i => @businesses[i].is_factory)
}

// The same business may be listed under two addresses, and it's no alternative to itself.
pub fn Material.source_count(self) -> Int { Set.of(@sources.map(source => source.position)).size }
