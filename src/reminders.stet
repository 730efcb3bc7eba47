// Sending the form again to a business that hasn't answered.
import calls
import server/backend { Staff, Tx }
import server/private_rows { Private }
import ./access
import ./form_mail
import ./state { Entry, State }

// Two managers who work down the same list shouldn't pester a supplier twice.
const least_gap = 24h

export mutation send(staff: Staff, edit db: State, edit tx: Tx, id: Text) {
  entry = access.entry(staff, db, id)
  if db.replies.has(id) {
    fail calls.invalid("They've answered now, so no reminder was sent.")
  }

  if db.is_held("{entry.address}") {
    fail calls.invalid("They haven't been sent the form yet, so no reminder was sent.")
  }

  if entry.reminded_at is some(last) and tx.now < last + least_gap {
    fail calls.invalid("They were reminded less than a day ago, so no other was sent.")
  }

  db.entries.put(id, Private(id, Entry { ..entry, reminded_at: tx.now }))
  form_mail.remind(edit db, edit tx, entry.address)
}
