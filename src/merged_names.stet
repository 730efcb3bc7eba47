// A merge takes a business and its answer out of the chain, but none of the names that they had.
// Any of those may be all that shows that a third listing is the same mill too.
import server/backend { Staff }
import server/private_rows { Private }
import ../share/chain { Chain }
import ../share/names { BusinessName }
import ./access
import ./mapping
import ./state { Entry, State }

// Call this before a merge. An entry has the name that it was first given, but a business with no
// name of its own goes by one that's worked out from the chain, and couldn't be afterwards.
pub fn keep_shown_name(staff: Staff, edit db: State, id: Str) {
  if db.replies.has(id) or db.factories.has(id) { return }
  business = mapping.chain_in(staff, db).businesses.first_where(it => it.id == id) else return

  // An earlier release saved names that have nothing left to show.
  name = BusinessName.of(business.name) else return
  db.entries.put(id, Private(id, Entry { ..access.entry(staff, db, id), name }))
}

// The names that still count for the chain's businesses, by their ids, though it doesn't have them.
pub fn beyond(staff: Staff, db: State, chain: Chain) -> List<(Text, Text)> {
  var found = in_closed_answers(staff, db, chain)
  for business in chain.businesses {
    if business.duplicates.is_empty() { continue }
    for (_, entry) in access.duplicates(staff, db, business.id) {
      found.push((business.id, entry.name))
    }

    // A change of contact may have brought this name from a duplicate.
    if db.factories.has(business.id) {
      found.push((business.id, access.entry(staff, db, business.id).name))
    }
  }

  found
}

// What the chain's businesses are called in duplicates' answers, and in any that those lead to.
fn in_closed_answers(staff: Staff, db: State, chain: Chain) -> List<(Text, Text)> {
  in_chain = Set.of(chain.businesses.map(it => it.id))
  var unread = chain.businesses.flat_map(it => it.duplicates.map(duplicate => duplicate.id))
  var reached = Set<Text>(), found = List<(Text, Text)>()
  while unread.pop() is some(customer_id) {
    for source in access.reply(staff, db, customer_id)?.answer.sources() else [] {
      id = db.business_at("{source.address}") else panic("every source that's named has a form")
      if in_chain.has(id) {
        found.push((id, source.name))
      } else if reached.add(id) {
        unread.append([copy id] + db.duplicates_of(id))
      }
    }
  }

  found
}
