// The brand's own garment factories, which are where the questionnaire starts.
import calls
import email { Email }
import server/backend { Staff, Tx }
import ../share/names { BusinessName }
import ./access
import ./answering
import ./business_names
import ./holds
import ./field_checks
import ./state { State }

export mutation add(staff: Staff, edit db: State, edit tx: Tx, name: BusinessName, address: Email) {
  if db.brand_name is none {
    fail calls.invalid("Enter your brand's name first, so that the factory knows who is asking.")
  }

  field_checks.check_visible(name, field: "name")

  // One that a supplier has already named keeps its form. If it has been merged, it's still this
  // entry that's marked, so that an undo leaves the right one a factory.
  id = db.entry_at("{address}") else answering.add_business(edit db, edit tx, name, address)
  if db.is_factory(db.kept_for(id)) {
    fail calls.invalid("One of your factories already has that address.", field: "address")
  }

  db.factories.insert(id, tx.now)
  business_names.put_on_file(staff, edit db, id, name)
  if not db.duplicates.has(id) { _ = holds.lift(staff, edit db, edit tx, id) }
}

// Its entry and its answer stay, since another business may name it, or it may come back.
export mutation remove(staff: Staff, edit db: State, id: Text) {
  _ = access.entry(staff, db, id)
  db.factories.remove(id)
  for duplicate in db.duplicates_of(id) { db.factories.remove(duplicate) }
}

// A factory's row goes with the address that the brand gave, when a business takes that from its
// duplicate as its contact.
pub fn hand_over(edit db: State, duplicate_id: Str, kept_id: Str) {
  if db.factories.get(duplicate_id) is some(added_at) and not db.factories.has(kept_id) {
    db.factories.remove(duplicate_id)
    db.factories.insert(kept_id, added_at)
  }
}
