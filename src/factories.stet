// The brand's own garment factories, which are where the questionnaire starts.
import calls
import email { Email }
import server/backend { Staff, Tx }
import server/private_rows { Private }
import ../share/names { BusinessName }
import ./access
import ./state { Entry, State }

export query list(staff: Staff, db: State) -> List<Text> {
  db.entries.all().map(row => Text(access.for_brand(staff, row.value()).name))
}

export mutation add(_: Staff, edit db: State, edit tx: Tx, name: BusinessName, address: Email) {
  if db.business_at("{address}") is not none {
    fail calls.invalid("One of your factories already has that address.", field: "address")
  }

  id = tx.new_id()
  db.entries.insert(id, Private(id, Entry { address, name, is_factory: true, asked_at: tx.now }))
}
