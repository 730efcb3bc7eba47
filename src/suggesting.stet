// Which lookalikes are suggested to the brand, and its record of those that only look alike.
import server/backend { Staff, Tx }
import ./access
import ./business_names
import ./lookalikes { Suggestion }
import ./mapping
import ./state { State }

// What the brand said of a pair, or of any of a group's members, holds whatever they've been merged
// into.
pub fn undismissed(staff: Staff, db: State) -> List<Suggestion> {
  groups = db.dismissed_groups.all().values().map(ids => Set.of(ids.map(id => db.kept_for(id))))
  pairs =
    Set.of(db.dismissed.all().keys().map(((a, b)) => [db.kept_for(a), db.kept_for(b)].sorted()))
  chain = mapping.chain_in(staff, db)
  lookalikes.in_chain(chain, business_names.that_count(staff, db, chain))
    .filter(it => not pairs.has(it.ids))
    .filter(it => not groups.any(group => it.ids.all(id => group.has(id))))
}

// Says that two businesses only look alike, so they aren't suggested again.
pub fn dismiss_pair(staff: Staff, edit db: State, now: Moment, first_id: Text, second_id: Text) {
  (_, _) = (access.entry(staff, db, first_id), access.entry(staff, db, second_id))
  db.dismissed.put((first_id, second_id), now)
}

// Says that these are all different, so they aren't suggested again until another joins them.
pub fn dismiss_group(staff: Staff, edit db: State, edit tx: Tx, ids: List<Text>) {
  for id in ids { _ = access.entry(staff, db, id) }
  db.dismissed_groups.insert(tx.new_id(), ids)
}
