// Joins the answers into one chain, for the brand.
import unicode
import server/backend { Staff }
import ../share/answer
import ../share/chain { Business, Chain, Duplicate, Material, Source }
import ./access
import ./account
import ./loops
import ./state { Reply, State }

export query whole_chain(staff: Staff, db: State) -> Chain { chain_in(staff, db) }

// A business that the factories' answers lead to. `named_as` is what a customer calls it.
data Traced { id: Text, reply: Reply?, named_as: Text? }

pub fn chain_in(staff: Staff, db: State) -> Chain {
  var businesses = List<Business>(), positions = Map<Text, Size>()
  for traced in reverse trace_upstream(staff, db) {
    positions[traced.id] = businesses.size
    businesses.push(described(staff, db, traced, positions))
  }

  Chain { businesses }
}

// `positions` has those of the business's sources.
fn described(staff: Staff, db: State, traced: Traced, positions: Map<Text, Size>) -> Business {
  Traced { id, reply, named_as } = traced
  (entry, is_factory) = (access.entry(staff, db, id), db.is_factory(id))
  given_name: Text = if not is_factory and named_as is some(name) { name } else { entry.name }
  Business {
    id,
    name: unicode.trim(reply?.answer.name else given_name),
    location: unicode.trim(reply?.answer.location else ""),
    address: "{entry.address}",
    is_factory,
    asked_at: entry.asked_at,
    reminded_at: entry.reminded_at,
    answered_at: reply?.saved_at,
    answered_by: account.name_of(db, reply?.author_id else ""),
    materials: (reply?.answer.materials() else []).map(listed => linked(db, positions, listed)),
    duplicates: access.duplicates(staff, db, id).map(((other_id, other)) => Duplicate {
      id: other_id,
      name: other.name,
      address: "{other.address}",
    }),
  }
}

// Returns the factories and all that they draw on, with each customer before its sources. That
// leaves out a supplier that nobody names any more.
fn trace_upstream(staff: Staff, db: State) -> List<Traced> {
  var found = List<Traced>(), names = Map<Text, Text>()
  for id in reverse loops.in_supply_order(db) {
    is_in_chain = not db.duplicates.has(id) and (db.is_factory(id) or names.has(id))
    if not is_in_chain { continue }
    reply = access.reply(staff, db, id)
    for source in reply?.answer.sources() else [] { names[id_of(db, source)] = source.name }
    found.push(Traced { id, reply, named_as: names.get(id) })
  }

  found
}

fn linked(db: State, positions: Map<Text, Size>, listed: answer.Material) -> Material {
  sources = listed.sources.map(source => Source {
    position: positions.get(id_of(db, source)) else panic("a source comes before its customer"),
    named_as: unicode.trim(source.name),
  })

  Material { name: unicode.trim(listed.name), sources }
}

fn id_of(db: State, source: answer.Source) -> Text {
  db.business_at("{source.address}") else panic("every source that's named has a form")
}
