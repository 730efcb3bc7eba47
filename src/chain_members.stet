// Which businesses are in the chain: the factories, and all that their answers lead to.
import ./state { State }
import ./supply_links { buys_from, suppliers_of }

// Whether `ids` has every factory, and every source of each of its members.
spec fn leaves_nobody_out(db: State, ids: Set<Text>) -> Bool {
  (every id: Text {
    if db.factories.row(id) is not none { ids.has(db.duplicates.row(id) else id) }
  })
    and every customer in ids {
      every supplier: Text {
        if buys_from(db, customer, supplier) { ids.has(supplier) }
      }
    }
}

// Whether a business is a factory, or some factory's answers lead to it.
pub spec fn is_in_chain(db: State, id: Str) -> Bool {
  every ids: Set<Text> {
    if leaves_nobody_out(db, ids) { ids.has(id) }
  }
}

pub fn ids_in(db: State) -> Set<Text> {
  claim every id: Text { result.has(id) == is_in_chain(db, id) }

  var waiting = db.factories.all().keys().map(id => db.kept_for(id)), found = Set<Text>()
  while waiting.pop() is some(next) {
    invariant every id in waiting { is_in_chain(db, id) }
    invariant every id in found { is_in_chain(db, id) }
    invariant every id: Text {
      if db.factories.row(id) is not none {
        found.has(db.kept_for(id)) or waiting.has(db.kept_for(id))
      }
    }

    invariant every customer in found {
      every supplier: Text {
        if buys_from(db, customer, supplier) { found.has(supplier) or waiting.has(supplier) }
      }
    }

    if found.add(next) { waiting.append(suppliers_of(db, next)) }
  }

  prove leaves_nobody_out(db, found)
  found
}
