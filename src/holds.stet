// The limits on the mail that suppliers can have sent in the brand's name.
import email { Email }
import server/backend { Staff, Tx }
import server/private_rows { Private }
import ./access
import ./chain_members
import ./form_mail
import ./loops
import ./state { daily_limit, day, Entry, State }

// Counts the addresses that a supplier's form has just named for the first time, and returns those
// that may be mailed. It isn't told which were known, so a hold on a later one can't reveal that.
pub fn count_naming(edit db: State, now: Moment, supplier: Str, addresses: [Email]) -> List<Email> {
  spec room_left = 500 - (old db).named_in_day_to(now)
  claim result
    == if chain_members.is_in_chain(old db, supplier) and room_left > 0 {
      addresses[..min(room_left, addresses.size)]
    } else {
      []
    }

  if addresses.is_empty() or not chain_members.ids_in(db).has(supplier) { return [] }
  room = max(0, daily_limit - db.named_in_day_to(now))
  _ = db.namings.remove_range(:before(now - day))
  db.namings.put(now, (db.namings.get(now) else 0) + addresses.size)
  addresses[..min(room, addresses.size)]
}

// Sends the forms that the brand saw were held, and returns how many went. It leaves out any that a
// colleague has sent since, or that is no longer in the chain.
export mutation send(staff: Staff, edit db: State, edit tx: Tx, ids: List<Text>) -> Int {
  in_chain = chain_members.ids_in(db)
  var sent = 0
  for id in ids {
    invariant loops.has_same_links(old db, db)

    if in_chain.has(id) and lift(staff, edit db, edit tx, id) { sent += 1 }
  }

  sent
}

// Sends a business its form if that's held, and returns whether it was.
pub fn lift(staff: Staff, edit db: State, edit tx: Tx, id: Str) -> Bool {
  claim loops.has_same_links(old db, db)

  entry = access.entry(staff, db, id)
  if not db.is_held("{entry.address}") { return false }
  db.entries.put(id, Private(id, Entry { ..entry, asked_at: tx.now }))
  form_mail.ask(edit db, edit tx, entry.address)
  true
}
