// Who buys from whom, going by the saved answers and merges. That takes reading any business's
// answer, whoever is asking, so nothing but ids leaves this module. main.stet lists who may ask.
import server/private_rows
import ./state { State }

// Whether the customer's saved answer lists an address that stands for the supplier.
pub spec fn buys_from(db: State, customer: Str, supplier: Str) -> Bool {
  opaque

  any material in db.materials_of(customer) {
    any source in material.sources { db.stands_for(source.address.text(), supplier) }
  }
}

pub fn suppliers_of(db: State, id: Str) -> List<Text> {
  claim every supplier: Text { result.has(supplier) == buys_from(db, id, supplier) }

  stored = db.replies.get(id) else return []
  reply = stored.read(private_rows.read_as(stored.owner)) else never
  reply.answer.sources().filter_map(source => db.business_at("{source.address}"))
}
