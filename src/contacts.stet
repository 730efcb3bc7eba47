// Sending a business's form to someone else, as when its contact has left or was mistyped.
import calls { Seen }
import email { Email }
import server/backend { Staff, Tx }
import server/private_rows { Private }
import ./access
import ./business_names
import ./chain_members
import ./duplicates
import ./factories
import ./form_mail
import ./merge_history
import ./loops
import ./placing
import ./separations
import ./state { Entry, State }

// The new contact takes over the form, with any answer on it. The old address stays on as a
// duplicate, since customers' answers still name it. If the new address was a duplicate of this
// business, the old one takes over its entry.
export mutation change(
  staff: Staff,
  edit db: State,
  edit tx: Tx,
  id: Text,
  seen_address: Seen<Text>,
  address: Email,
) {
  // No answer is lost, each address counts as the business that it did, and the factories and the
  // brand's settings are the same. Those are all that a risk or a place is worked out from. Every
  // Email is in lower case, and every factory has an entry, but the prover has to be told.
  spec is_lower_case = address.text() == address.text().lower_ascii()
  claim identical(db.replies, (old db).replies)
  claim if succeeds and is_lower_case { keeps_addresses(old db, db) }
  claim if succeeds and has_entries_for_factories(old db) { keeps_factories(old db, db) }
  claim if succeeds { keeps_settings(old db, db) }
  claim if succeeds { db.entry_of(id)?.address == address }

  entry = access.entry(staff, db, id)
  seen_address.check_unchanged("{entry.address}")
  listed_id = db.entry_at("{address}")
  if listed_id is some(listed) and (db.duplicates.get(listed) != id or db.replies.has(listed)) {
    fail calls.invalid(why_refused(staff, db, id, listed), field: "address")
  }

  name = business_names.for_new_contact(staff, db, id, listed_id)
  arriving = Entry { address, name, asked_at: tx.now }
  former_id = swap_entries(edit db, edit tx, id, listed_id, leaving: entry, arriving: arriving)
  factories.hand_over(edit db, former_id, kept_id: id)
  merge_history.add_former_contact(edit db, former_id, kept_id: id)
  placing.swap_contacts(edit db, former_id, leaving: "{entry.address}", arriving: "{address}")
  form_mail.ask(edit db, edit tx, address)
}

// Gives a business its new entry, and returns the id that the old one is now saved under. That's
// `listed_id`, if the new address had an entry.
fn swap_entries(
  edit db: State,
  edit tx: Tx,
  id: Str,
  listed_id: Text?,
  leaving: Entry,
  arriving: Entry,
) -> Text {
  claim db.entry_of(id) == arriving

  // Each address that had an entry still has one, though two of them have traded ids.
  spec address = arriving.address.text()
  claim every other: Text {
    every known: Text {
      if (old db).entry_of(id) == leaving
          and (listed_id is none or (listed_id is some(listed) and (old db).is_at(listed, address)))
          and address == address.lower_ascii()
          and (old db).is_at(other, known) {
        db.is_at(if other == id { result } else if other == result { id } else { other }, known)
      }
    }
  }

  if listed_id is some(listed) { db.entries.remove(listed) }
  former_id = listed_id else tx.new_id()
  db.entries.put(id, Private(id, arriving))
  db.entries.insert(former_id, Private(former_id, leaving))
  former_id
}

spec fn keeps_addresses(before: State, after: State) -> Bool {
  every address: Text {
    every business: Text {
      if before.stands_for(address, business) { after.stands_for(address, business) }
    }
  }
}

spec fn keeps_factories(before: State, after: State) -> Bool {
  every id: Text {
    if before.duplicates.row(id) is none and after.duplicates.row(id) is none {
      after.has_factory(id) == before.has_factory(id)
    }
  }
}

spec fn keeps_settings(before: State, after: State) -> Bool {
  every id: Text {
    if after.duplicates.row(id) is none { after.set_places.row(id) == before.set_places.row(id) }
  }
}

spec fn has_entries_for_factories(db: State) -> Bool {
  every id: Text {
    if db.factories.row(id) is not none { db.entries.row(id) is not none }
  }
}

// `listed_id` is the entry for the address. This only advises what the brand's screens can do.
fn why_refused(staff: Staff, db: State, id: Str, listed_id: Str) -> Text {
  if listed_id == id { return "That's its contact already." }
  other_id = db.kept_for(listed_id)
  if other_id == id {
    return "That address has an answer of its own, which would be lost. Enter another address."
  }

  is_spare = not db.replies.has(listed_id)
  if is_spare and separations.can_undo(staff, db, other_id, id) {
    return "That address was separated from this business. Undo that first, at the foot of this screen."
  }

  if not chain_members.ids_in(db).has(other_id) {
    return "That address belongs to a business that isn't in your chain. Enter another address."
  }

  would_merging_help = (is_spare and duplicates.can_merge(staff, db, other_id, kept_id: id))
    or ((is_spare or listed_id == other_id)
      and duplicates.can_merge(staff, db, id, kept_id: other_id))
  if not would_merging_help {
    return "That address belongs to another business in your chain. Enter another address."
  }

  if listed_id == other_id {
    "That address has a form of its own. If it's the same business, merge the two."
  } else {
    "That address counts as the business at {access.listing(staff, db, other_id).address}. If that's the same business, merge the two first."
  }
}
