// Who may see what. A business's rows are private, and queries and mutations get them from here.
import calls
import server/backend { Staff, User }
import server/private_rows { Private }
import ../share/place { TypedPlace }
import ./state { Entry, Reply, State }

// The brand sees the whole chain. Only a request from its staff has a `Staff` to pass.
pub fn for_brand<T: Copy>(_: Staff, stored: Private<T>) -> T {
  stored.read(private_rows.read_as(stored.owner)) else never
}

// This refuses a duplicate, which only a screen that's out of date would ask for.
pub fn entry(staff: Staff, db: State, id: Str) -> Entry {
  if db.duplicates.has(id) {
    fail calls.not_found("That business has been merged into another.")
  }

  listing(staff, db, id)
}

// Any entry, even a duplicate's.
pub fn listing(staff: Staff, db: State, id: Str) -> Entry {
  for_brand(staff, db.entries.get(id) else fail calls.not_found("There's no such business."))
}

pub fn duplicates(staff: Staff, db: State, kept_id: Str) -> List<(Text, Entry)> {
  db.entries.get_all(db.duplicates_of(kept_id))
    .map(((id, stored)) => (id, for_brand(staff, stored)))
}

pub fn reply(staff: Staff, db: State, id: Str) -> Reply? {
  for_brand(staff, try db.replies.get(id))
}

// This is blank if the brand has set none.
pub fn set_place(staff: Staff, db: State, id: Str) -> TypedPlace {
  for_brand(staff, db.set_places.get(id) else return TypedPlace {}).place
}

pub data OwnBusiness { id: Text, entry: Entry, reply: Reply? }

// Returns the business whose form was sent to this user's address, if there is one.
pub fn own_business(db: State, user: User) -> OwnBusiness? {
  claim if result is some(own) {
    db.business_of(user.id) == own.id
      and db.entry_of(own.id) == own.entry
      and (own.reply is none
        or (db.replies.row(own.id)?.owner == own.id and db.reply_of(own.id) == own.reply))
  }

  id = try db.business_of(user.id)
  reader = private_rows.read_as(id)
  entry = try db.entries.get(id)?.read(reader)
  OwnBusiness { id, entry, reply: db.replies.get(id)?.read(reader) }
}

// Whether this user was sent a form that someone else at their business now answers.
pub fn is_former_contact(db: State, user: User) -> Bool {
  person = db.people.get(user.id) else return false
  db.entry_at(person.address) is some(id)
    and db.duplicates.has(id)
    and not db.is_held(person.address)
}
