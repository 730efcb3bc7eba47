// One mill that's named under two addresses looks like two, which hides just what the brand is
// looking for. A merge counts both names as the business that's kept. It changes no answer and
// opens no form to anyone, so a mistaken one can be undone and gives nothing away.
import calls { Seen }
import server/backend { Staff, Tx }
import ./access
import ./business_names
import ./lookalikes
import ./loops
import ./mapping
import ./merge_history
import ./state { State }
import ./suggesting

export mutation merge(staff: Staff, edit db: State, duplicate_id: Text, kept_id: Text) {
  (_, _) = (access.entry(staff, db, duplicate_id), access.entry(staff, db, kept_id))
  if duplicate_id == kept_id { fail calls.invalid("Choose two different businesses.") }
  join(staff, edit db, duplicate_id, kept_id)
}

pub fn can_merge(staff: Staff, db: State, duplicate_id: Str, kept_id: Str) -> Bool {
  var tried = copy db

  // allow(lost-edit): this only tries the merge.
  join(staff, edit tried, duplicate_id, kept_id) catch _ { return false }
  true
}

// `into_id` is the business to keep, or for an undone separation, may be one of its duplicates.
pub fn join(staff: Staff, edit db: State, duplicate_id: Str, into_id: Str) {
  if db.has_answered_alone(duplicate_id, db.kept_for(into_id)) {
    fail calls.invalid("Only the other one has answered. Keep that one, so that its answer counts.")
  }

  if business_names.is_borrowed(db, duplicate_id) {
    chain = mapping.chain_in(staff, db)
    business_names.put_shown_on_file(staff, edit db, chain, duplicate_id)
  }

  merge_history.merge(edit db, duplicate_id, into_id)
  if not loops.caught(db).is_empty() {
    fail calls.invalid("That would make a supply loop, since one of them supplies the other.")
  }
}

// Undoes a merge. The duplicate's own answer then counts again, if it has one, and the addresses
// that counted as it before the merge do again.
export mutation separate(
  staff: Staff,
  edit db: State,
  duplicate_id: Text,
  seen_address: Seen<Text>,
) {
  kept_id = db.duplicates.get(duplicate_id) else fail calls.invalid("They're already separate.")

  // A change of contact may have given this entry another address.
  seen_address.check_unchanged("{access.listing(staff, db, duplicate_id).address}")
  merge_history.separate(edit db, duplicate_id, kept_id)
  if not loops.caught(db).is_empty() {
    fail calls.invalid("That would make a supply loop, since its old answer would count again.")
  }
}

// ## Suggestions
// suggesting.stet does the work. An export's file is part of its address, so these stay here.

pub type Suggestion = lookalikes.Suggestion

export query suggestions(staff: Staff, db: State) -> List<Suggestion> {
  suggesting.undismissed(staff, db)
}

export mutation dismiss(
  staff: Staff,
  edit db: State,
  edit tx: Tx,
  first_id: Text,
  second_id: Text,
) {
  suggesting.dismiss_pair(staff, edit db, tx.now, first_id, second_id)
}

export mutation dismiss_group(staff: Staff, edit db: State, edit tx: Tx, ids: List<Text>) {
  suggesting.dismiss_group(staff, edit db, edit tx, ids)
}
