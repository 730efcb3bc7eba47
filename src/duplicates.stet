// One mill that's named under two addresses looks like two, which hides just what the brand is
// looking for. A merge counts both names as the business that's kept. It changes no answer and
// opens no form to anyone, so a mistaken one can be undone and gives nothing away.
import calls
import server/backend { Staff, Tx }
import ./access
import ./lookalikes
import ./loops
import ./mapping
import ./state { State }

export mutation merge(staff: Staff, edit db: State, duplicate_id: Text, kept_id: Text) {
  (_, _) = (access.entry(staff, db, duplicate_id), access.entry(staff, db, kept_id))
  if duplicate_id == kept_id { fail calls.invalid("Choose two different businesses.") }
  if db.replies.has(duplicate_id) and not db.replies.has(kept_id) {
    fail calls.invalid("Only the other one has answered. Keep that one, so that its answer counts.")
  }

  for id in db.duplicates_of(duplicate_id) {
    db.earlier_kept.put(id, (db.earlier_kept.get(id) else []) + [copy duplicate_id])
    db.duplicates.put(id, kept_id)
  }

  db.duplicates.put(duplicate_id, kept_id)
  if not loops.caught(db).is_empty() {
    fail calls.invalid("That would make a supply loop, since one of them supplies the other.")
  }
}

// Undoes a merge. The duplicate's own answer then counts again, if it has one, and the addresses
// that counted as it before the merge do again.
export mutation separate(_: Staff, edit db: State, duplicate_id: Text) {
  kept_id = db.duplicates.get(duplicate_id) else fail calls.invalid("They're already separate.")
  db.duplicates.remove(duplicate_id)
  db.earlier_kept.remove(duplicate_id)
  for id in db.duplicates_of(kept_id) {
    earlier = db.earlier_kept.get(id) else continue
    at = earlier.find(duplicate_id) else continue
    db.earlier_kept.put(id, earlier[..at])
    db.duplicates.put(id, duplicate_id)
  }

  if not loops.caught(db).is_empty() {
    fail calls.invalid("That would make a supply loop, since its old answer would count again.")
  }
}

pub type Pair = lookalikes.Pair

export query suggestions(staff: Staff, db: State) -> List<Pair> {
  lookalikes.in_chain(mapping.chain_in(staff, db))
    .filter(pair => not db.dismissed.has((pair.first_id, pair.second_id)))
}

// Says that two businesses only look alike, so they aren't suggested again.
export mutation dismiss(
  staff: Staff,
  edit db: State,
  edit tx: Tx,
  first_id: Text,
  second_id: Text,
) {
  (_, _) = (access.entry(staff, db, first_id), access.entry(staff, db, second_id))
  db.dismissed.put((first_id, second_id), tx.now)
}
