// A business's names: the one that it goes by, and all those that count towards suggestions.
//
// It can be named by its own answer, by each customer's, and by the brand if it's a factory. Its
// entry also has a name on file, which stays when answers change. That starts as the name that the
// entry was added under, and only this module uses it or chooses another.
import server/backend { Staff }
import server/private_rows { Private }
import ../share/chain { Chain }
import ../share/names { BusinessName, Label, label_of }
import ./access
import ./state { Entry, Reply, State }

// ## What it goes by

// `named_as` is what a customer in the chain calls it.
pub fn in_chain(staff: Staff, db: State, id: Str, reply: Reply?, named_as: Text?) -> Label {
  label_of(
    reply?.answer.name
      else as_factory(staff, db, id)
      else named_as
      else panic("a business is in the chain as a factory or as a source")
  )
}

// For a duplicate, or any other business that may have no customer in the chain.
pub fn outside_chain(staff: Staff, db: State, id: Str) -> Label {
  label_of(access.reply(staff, db, id)?.answer.name else on_file(staff, db, id))
}

// The brand's name for a factory is on file in the entry that it added, which may be a duplicate.
fn as_factory(staff: Staff, db: State, id: Str) -> Text? {
  added = try ([Text(id)] + db.duplicates_of(id)).first_where(it => db.factories.has(it))
  on_file(staff, db, added)
}

// Unless the brand added this very entry as a factory, its name on file may be from a customer's
// answer, which the business mustn't be shown.
pub fn suggested_on_form(db: State, id: Str, entry: Entry) -> BusinessName? {
  if db.factories.has(id) { some(entry.name) } else { none }
}

// ## The name on file

fn on_file(staff: Staff, db: State, id: Str) -> BusinessName { entry_of(staff, db, id).name }

pub fn put_on_file(staff: Staff, edit db: State, id: Str, name: BusinessName) {
  db.entries.put(id, Private(id, Entry { ..entry_of(staff, db, id), name }))
}

fn entry_of(staff: Staff, db: State, id: Str) -> Entry {
  access.for_brand(staff, db.entries.get(id) else panic("a business keeps its entry"))
}

// Whether it goes by a name that others give it, which can't be worked out once it's merged.
pub fn is_borrowed(db: State, id: Str) -> Bool {
  not db.replies.has(id) and not db.factories.has(id)
}

// Puts on file the name that a business has in this chain, if it's there.
pub fn put_shown_on_file(staff: Staff, edit db: State, chain: Chain, id: Str) {
  shown = chain.businesses.first_where(it => it.id == id)?.name else return

  // An earlier release saved names that have nothing left to show.
  if BusinessName.of(shown) is some(name) { put_on_file(staff, edit db, id, name) }
}

// The name for a business to have on file once its contact changes. `listed_id` is any entry that
// the new address has. The brand's name for a factory goes with the address that the brand gave.
pub fn for_new_contact(staff: Staff, db: State, id: Str, listed_id: Text?) -> BusinessName {
  if listed_id is some(listed) and db.factories.has(listed) { return on_file(staff, db, listed) }
  on_file(staff, db, id)
}

// ## The names that count towards suggestions

// For each name, the ids of the chain's businesses that it counts for.
pub type IdsByName = Map<Text, Set<Text>>

// A merge takes a business and its answer out of the chain, but none of the names that they had.
// Any of those may be all that shows that a third listing is the same mill too.
pub fn that_count(staff: Staff, db: State, chain: Chain) -> IdsByName {
  var counted = shown_in(chain)
  count_closed_answers(staff, db, chain, edit counted)
  count_names_on_file(staff, db, chain, edit counted)
  counted
}

// What each business and each of its duplicates goes by, and what its customers call it.
pub fn shown_in(chain: Chain) -> IdsByName {
  var counted: IdsByName = Map()
  for business in chain.businesses {
    count(edit counted, business.name, business.id)
    for duplicate in business.duplicates { count(edit counted, duplicate.name, business.id) }
    for source in business.sources() {
      count(edit counted, source.named_as, chain.businesses[source.position].id)
    }
  }

  counted
}

// What the chain's businesses are called in duplicates' answers, and in any that those lead to.
fn count_closed_answers(staff: Staff, db: State, chain: Chain, edit counted: IdsByName) {
  chain_ids = Set.of(chain.businesses.map(it => it.id))
  var unread = chain.businesses.flat_map(it => it.duplicates.map(duplicate => duplicate.id))
  var reached = Set<Text>()
  while unread.pop() is some(customer_id) {
    for source in access.reply(staff, db, customer_id)?.answer.sources() else [] {
      id = db.business_at("{source.address}") else panic("every source that's named has a form")
      if chain_ids.has(id) {
        count(edit counted, source.name, id)
      } else if reached.add(id) {
        unread.append([copy id] + db.duplicates_of(id))
      }
    }
  }
}

// A duplicate's name on file counts even if it has answered under another. So does a factory's once
// it has a duplicate, since a change of contact may have brought that name from there.
fn count_names_on_file(staff: Staff, db: State, chain: Chain, edit counted: IdsByName) {
  for business in chain.businesses {
    for duplicate in business.duplicates {
      count(edit counted, on_file(staff, db, duplicate.id), business.id)
    }

    if not business.duplicates.is_empty() and db.factories.has(business.id) {
      count(edit counted, on_file(staff, db, business.id), business.id)
    }
  }
}

fn count(edit counted: IdsByName, name: Str, id: Str) {
  _ = counted.get_or_insert(name, Set()).add(id)
}
