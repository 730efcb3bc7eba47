// The brand's own setting of where a business is. It isn't an answer, and mails nobody.
import calls { Edit, Seen }
import server/backend { Staff }
import server/private_rows { Private }
import ../share/place { TypedPlace }
import ./access
import ./field_checks
import ./state { Setting, State }

// No business has this id, so none can open one of these rows, even the one about itself.
const owner = "the brand"

// A blank place clears the setting.
export mutation set(staff: Staff, edit db: State, id: Text, place: Edit<TypedPlace>) -> TypedPlace {
  claim identical(db, State { ..old db, set_places: db.set_places })

  _ = access.entry(staff, db, id)
  typed = place.over(access.set_place(staff, db, id))
  field_checks.check_place(typed, field: "place")
  saved = typed.place()?.typed() else {
    db.set_places.remove(id)
    return TypedPlace {}
  }

  db.set_places.put(id, Private(owner, Setting { place: saved }))
  saved
}

export mutation clear(staff: Staff, edit db: State, id: Text, seen: Seen<TypedPlace>) {
  claim identical(db, State { ..old db, set_places: db.set_places })

  _ = access.entry(staff, db, id)
  seen.check_unchanged(access.set_place(staff, db, id))
  db.set_places.remove(id)
}

// A change of contact gives the entry `former_id` the address that's `leaving`, in place of any
// that's `arriving`. What was set for a duplicate has to stay with its address.
pub fn swap_contacts(edit db: State, former_id: Str, leaving: Str, arriving: Str) {
  claim identical(db, State {
    ..old db,
    set_places: db.set_places,
    set_aside_places: db.set_aside_places,
  })

  claim every id: Text {
    id == former_id or db.set_places.row(id) == (old db).set_places.row(id)
  }

  if db.set_places.get(former_id) is some(stored) { db.set_aside_places.put(arriving, stored) }
  db.set_places.remove(former_id)
  if db.set_aside_places.get(leaving) is some(stored) { db.set_places.put(former_id, stored) }
  db.set_aside_places.remove(leaving)
}
