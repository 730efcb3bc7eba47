// One mill that's named under two addresses looks like two, which hides just what the brand is
// looking for. A merge counts both names as the business that's kept. It changes no answer and
// opens no form to anyone, so a mistaken one can be undone and gives nothing away.
import calls { Seen }
import server/backend { Staff, Tx }
import ./access
import ./business_names
import ./lookalikes
import ./loops
import ./mapping
import ./merge_history
import ./state { State }

export mutation merge(staff: Staff, edit db: State, duplicate_id: Text, kept_id: Text) {
  (_, _) = (access.entry(staff, db, duplicate_id), access.entry(staff, db, kept_id))
  if duplicate_id == kept_id { fail calls.invalid("Choose two different businesses.") }
  join(staff, edit db, duplicate_id, kept_id)
}

pub fn can_merge(staff: Staff, db: State, duplicate_id: Str, kept_id: Str) -> Bool {
  var tried = copy db

  // allow(lost-edit): this only tries the merge.
  join(staff, edit tried, duplicate_id, kept_id) catch _ { return false }
  true
}

// `into_id` is the business to keep, or for an undone separation, may be one of its duplicates.
pub fn join(staff: Staff, edit db: State, duplicate_id: Str, into_id: Str) {
  if db.has_answered_alone(duplicate_id, db.kept_for(into_id)) {
    fail calls.invalid("Only the other one has answered. Keep that one, so that its answer counts.")
  }

  if business_names.is_borrowed(db, duplicate_id) {
    chain = mapping.chain_in(staff, db)
    business_names.put_shown_on_file(staff, edit db, chain, duplicate_id)
  }

  merge_history.merge(edit db, duplicate_id, into_id)
  if not loops.caught(db).is_empty() {
    fail calls.invalid("That would make a supply loop, since one of them supplies the other.")
  }
}

// Undoes a merge. The duplicate's own answer then counts again, if it has one, and the addresses
// that counted as it before the merge do again.
export mutation separate(
  staff: Staff,
  edit db: State,
  duplicate_id: Text,
  seen_address: Seen<Text>,
) {
  kept_id = db.duplicates.get(duplicate_id) else fail calls.invalid("They're already separate.")

  // A change of contact may have given this entry another address.
  seen_address.check_unchanged("{access.listing(staff, db, duplicate_id).address}")
  merge_history.separate(edit db, duplicate_id, kept_id)
  if not loops.caught(db).is_empty() {
    fail calls.invalid("That would make a supply loop, since its old answer would count again.")
  }
}

pub type Suggestion = lookalikes.Suggestion

// What the brand said of a pair, or of any of a group's members, holds whatever they've been merged
// into.
export query suggestions(staff: Staff, db: State) -> List<Suggestion> {
  groups = db.dismissed_groups.all().values().map(ids => Set.of(ids.map(id => db.kept_for(id))))
  pairs =
    Set.of(db.dismissed.all().keys().map(((a, b)) => [db.kept_for(a), db.kept_for(b)].sorted()))
  chain = mapping.chain_in(staff, db)
  lookalikes.in_chain(chain, business_names.that_count(staff, db, chain))
    .filter(it => not pairs.has(it.ids))
    .filter(it => not groups.any(group => it.ids.all(id => group.has(id))))
}

// Says that two businesses only look alike, so they aren't suggested again.
export mutation dismiss(
  staff: Staff,
  edit db: State,
  edit tx: Tx,
  first_id: Text,
  second_id: Text,
) {
  (_, _) = (access.entry(staff, db, first_id), access.entry(staff, db, second_id))
  db.dismissed.put((first_id, second_id), tx.now)
}

// Says that these are all different, so they aren't suggested again until another joins them.
export mutation dismiss_group(staff: Staff, edit db: State, edit tx: Tx, ids: List<Text>) {
  for id in ids { _ = access.entry(staff, db, id) }
  db.dismissed_groups.insert(tx.new_id(), ids)
}
