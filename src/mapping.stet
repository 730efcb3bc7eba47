// Joins the answers into one chain, for the brand. mapping_spec.stet says what that has to be.
part mapping_spec

import server/backend { Staff }
import ../share/answer
import ../share/chain { Business, Chain, Delivery, Duplicate, Material, Source }
import ../share/names { label_of }
import ./access
import ./account
import ./business_names
import ./loops
import ./state { Reply, State }
import ./supply_links

export query whole_chain(staff: Staff, db: State) -> Chain {
  claim succeeds and is_joined_from(db, result.businesses)

  chain_in(staff, db)
}

// A business that the factories' answers lead to. `named_as` is what a customer calls it.
data Traced { id: Text, reply: Reply?, named_as: Text? }

pub fn chain_in(staff: Staff, db: State) -> Chain {
  claim succeeds and is_joined_from(db, result.businesses)

  found = trace_upstream(staff, db).reversed()
  spec ids = found.map(it => it.id)
  prove has_just_the_factories_and_their_suppliers(db, ids)
  var businesses = List<Business>(), positions = Map<Text, Size>()
  for position, traced in found {
    invariant businesses.size == position and are_positions_in(ids, positions)
    invariant every i in 0..position {
      businesses[i].id == ids[i] and is_as_saved(db, ids, businesses[i])
    }

    positions[traced.id] = position
    businesses.push(described(staff, db, traced, positions))
  }

  prove businesses.map(it => it.id) == ids
  Chain { businesses }
}

spec fn are_positions_in(ids: [Text], positions: Map<Text, Size>) -> Bool {
  every id, position in positions { position < ids.size and ids[position] == id }
}

spec fn is_traced(db: State, traced: Traced) -> Bool {
  is_kept(db, traced.id)
    and (traced.reply is none) == (db.replies.row(traced.id) is none)
    and traced.reply == db.reply_of(traced.id)
    and (traced.reply?.answer.materials() else []) == db.materials_of(traced.id)
}

// `positions` has those of the business's sources.
fn described(staff: Staff, db: State, traced: Traced, positions: Map<Text, Size>) -> Business {
  proved require is_traced(db, traced)
  claim succeeds and result.id == traced.id
  claim every ids: List<Text> {
    if succeeds and are_positions_in(ids, positions) { is_as_saved(db, ids, result) }
  }

  Traced { id, reply, named_as } = traced
  entry = access.entry(staff, db, id)
  own = reply?.answer.with_location_read()
  Business {
    id,
    name: business_names.in_chain(staff, db, id, reply, named_as),
    set_place: access.set_place(staff, db, id).place(),
    own_place: own?.place.place(),
    location: label_of(own?.location else ""),
    address: "{entry.address}",
    is_factory: db.is_factory(id),
    delivery: delivery_to(db, "{entry.address}"),
    asked_at: entry.asked_at,
    reminded_at: entry.reminded_at,
    answered_at: reply?.saved_at,
    answered_by: label_of(account.name_of(db, reply?.author_id else "")),
    materials: (reply?.answer.materials() else []).map(listed => linked(db, positions, listed)),
    duplicates: access.duplicates(staff, db, id).map(((other_id, other)) => Duplicate {
      id: other_id,
      name: business_names.outside_chain(staff, db, other_id),
      address: "{other.address}",
    }),
  }
}

fn delivery_to(db: State, address: Str) -> Delivery {
  if db.is_held(address) { :held } else if db.failed_mail.has(address) { :failed } else { :sent }
}

// Returns the factories and all that they draw on, with each customer before its sources. That
// leaves out a supplier that nobody names any more.
fn trace_upstream(staff: Staff, db: State) -> List<Traced> {
  claim has_just_the_factories_and_their_suppliers(db, result.map(it => it.id))
  claim every traced in result { is_traced(db, traced) }

  var found = List<Traced>(), names = Map<Text, Text>()
  order = loops.in_supply_order(db)
  for at, id in reverse order {
    invariant every traced in found { is_traced(db, traced) and order[at..].has(traced.id) }
    invariant found.all_distinct(it => it.id)
    invariant every i in at..order.size {
      if is_kept(db, order[i]) and db.is_factory(order[i]) {
        any traced in found { traced.id == order[i] }
      }
    }

    invariant every named, _ in names { is_supplier_of_any(db, found, named) }
    invariant every traced in found {
      db.is_factory(traced.id) or is_supplier_of_any(db, found, traced.id)
    }

    is_in_chain = not db.duplicates.has(id) and (db.is_factory(id) or names.has(id))
    if not is_in_chain { continue }
    reply = access.reply(staff, db, id)
    traced = Traced { id, reply, named_as: names.get(id) }
    add_names(db, traced, edit names)
    found.push(traced)
  }

  found
}

spec fn is_supplier_of_any(db: State, customers: [Traced], id: Str) -> Bool {
  any customer in customers { supply_links.buys_from(db, customer.id, id) }
}

// Records what a customer calls each of its sources, by their ids.
fn add_names(db: State, customer: Traced, edit names: Map<Text, Text>) {
  proved require is_traced(db, customer)
  claim every id, _ in names {
    (old names).has(id) or supply_links.buys_from(db, customer.id, id)
  }

  for source in customer.reply?.answer.sources() else [] {
    names[source_id(db, source)] = source.name
  }
}

fn linked(db: State, positions: Map<Text, Size>, listed: answer.Material) -> Material {
  claim every ids: List<Text> {
    if are_positions_in(ids, positions) { has_listed_sources(db, ids, result, listed) }
  }

  sources = listed.sources.map(source => Source {
    position: positions.get(source_id(db, source)) else panic("a source comes before its customer"),
    named_as: label_of(source.name),
    said_place: source.place.place(),
  })

  Material { name: label_of(listed.name), sources }
}

fn source_id(db: State, source: answer.Source) -> Text {
  claim db.stands_for(source.address.text(), result)

  db.business_at("{source.address}") else panic("every source that's named has a form")
}
