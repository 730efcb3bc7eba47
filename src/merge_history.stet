// Records merges and separations, so that each can be undone, in any order. Only this module edits
// the three tables that hold them, and its callers decide whether a change is allowed.
//
// If A is merged into B, and B into C, `duplicates` leads both straight to C, and `earlier_kept`
// has that A gets there by way of B. So separating B takes A with it. `separated_from` then has
// that B had been merged into C, which is where an undo puts it back.
import ./state { State }

// `into_id` is the business to keep, unless this undoes a separation and that has since been merged
// too. The duplicate then gets to the kept one by way of it, as if it had never been separated.
pub fn merge(edit db: State, duplicate_id: Str, into_id: Str) {
  kept_id = db.kept_for(into_id)
  var by_way_of = List<Text>()
  if into_id != kept_id { by_way_of = [Text(into_id)] + earlier(db, into_id) }
  for id in db.duplicates_of(duplicate_id) {
    db.earlier_kept.put(id, earlier(db, id) + [Text(duplicate_id)] + by_way_of)
    db.duplicates.put(id, kept_id)
  }

  if not by_way_of.is_empty() { db.earlier_kept.put(duplicate_id, by_way_of) }
  db.duplicates.put(duplicate_id, kept_id)
  forget_rejoined(edit db)
}

// The entries that counted as the duplicate before its merge do again.
pub fn separate(edit db: State, duplicate_id: Str, kept_id: Str) {
  merged_into = earlier(db, duplicate_id).first() else kept_id
  record_separation(edit db, duplicate_id, merged_into)
  db.duplicates.remove(duplicate_id)
  for id in forget_merge(edit db, duplicate_id, kept_id) { db.duplicates.put(id, duplicate_id) }
}

// Counts the entry with a business's former contact as its duplicate. If it was one already, it had
// the address that's now the contact. Its history is that address's, so it passes to the business.
pub fn add_former_contact(edit db: State, former_id: Str, kept_id: Str) {
  if db.duplicates.has(former_id) {
    _ = forget_merge(edit db, former_id, kept_id)
    hand_over_separations(edit db, former_id, kept_id)
  }

  db.duplicates.put(former_id, kept_id)
}

// The separations that can be undone, with this business on either side. Each has the one that was
// separated, and the one that it would count as again.
pub fn undoable_at(db: State, id: Str) -> List<(Text, Text)> {
  var found = List<(Text, Text)>()
  for (separated_id, former_ids) in db.separated_from.all().to_list() {
    if db.duplicates.has(separated_id) { continue }
    for other_id in Set.of(former_ids.map(it => db.kept_for(it))) {
      if id == separated_id or id == other_id { found.push((separated_id, other_id)) }
    }
  }

  found
}

// The entry that an undo merges a separated business back into, which is the other business or one
// of its duplicates. Returns none if there's nothing to undo.
pub fn undone_into(db: State, separated_id: Str, other_id: Str) -> Text? {
  formerly_in(db, separated_id).last_where(it => db.kept_for(it) == other_id)
}

// ## earlier_kept

fn earlier(db: State, id: Str) -> List<Text> { db.earlier_kept.get(id) else [] }

// Forgets a duplicate's merge, and those that followed. Returns the ids that counted as it before.
fn forget_merge(edit db: State, duplicate_id: Str, kept_id: Str) -> List<Text> {
  claim identical(db, State { ..old db, earlier_kept: db.earlier_kept })

  var brought = List<Text>()
  db.earlier_kept.remove(duplicate_id)
  for id in db.duplicates_of(kept_id) {
    by_way_of = earlier(db, id)
    at = by_way_of.find(duplicate_id) else continue
    db.earlier_kept.put(id, by_way_of[..at])
    brought.push(id)
  }

  brought
}

// ## separated_from

fn formerly_in(db: State, id: Str) -> List<Text> { db.separated_from.get(id) else [] }

fn record_separation(edit db: State, separated_id: Str, former_id: Str) {
  db.separated_from.put(separated_id, formerly_in(db, separated_id) + [Text(former_id)])
}

// There's nothing to undo between two that count as one again.
fn forget_rejoined(edit db: State) {
  for (id, former_ids) in db.separated_from.all().to_list() {
    left = former_ids.filter(it => db.kept_for(it) != db.kept_for(id))
    if left.is_empty() {
      db.separated_from.remove(id)
    } else if left != former_ids {
      db.separated_from.put(id, left)
    }
  }
}

// Puts the kept business in the duplicate's place, on either side of each separation.
fn hand_over_separations(edit db: State, duplicate_id: Str, kept_id: Str) {
  claim identical(db, State { ..old db, separated_from: db.separated_from })

  for former_id in formerly_in(db, duplicate_id) { record_separation(edit db, kept_id, former_id) }
  db.separated_from.remove(duplicate_id)
  for (id, former_ids) in db.separated_from.all().to_list() {
    if former_ids.has(duplicate_id) {
      handed_over = former_ids.map(it => Text(if it == duplicate_id { kept_id } else { it }))
      db.separated_from.put(id, handed_over)
    }
  }
}
