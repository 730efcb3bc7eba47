// Sending a business's form to someone else, as when its contact has left or was mistyped.
import calls { Seen }
import email { Email }
import server/backend { Staff, Tx }
import server/private_rows { Private }
import ./access
import ./form_mail
import ./state { Entry, State }

// The new contact takes over the form, with any answer on it. The old address stays on as a
// duplicate, since customers' answers still name it.
export mutation change(
  staff: Staff,
  edit db: State,
  edit tx: Tx,
  id: Text,
  seen_address: Seen<Text>,
  address: Email,
) {
  entry = access.entry(staff, db, id)
  seen_address.check_unchanged("{entry.address}")
  if address == entry.address {
    fail calls.invalid("That's its contact already.", field: "address")
  }

  if db.entry_at("{address}") is not none {
    fail calls.invalid(
      "That address has a form of its own. If it's the same business, merge the two.",
      field: "address",
    )
  }

  db.entries.put(id, Private(id, Entry { address, name: entry.name, asked_at: tx.now }))
  former_id = tx.new_id()
  db.entries.insert(former_id, Private(former_id, entry))
  db.duplicates.insert(former_id, id)
  form_mail.ask(edit db, edit tx, address)
}
