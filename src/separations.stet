// Undoing a separation, which may have taken either business off the map.
import calls { Seen }
import server/backend { Staff }
import ../share/names { Label }
import ./access
import ./business_names
import ./duplicates
import ./state { State }

pub data Party { id: Text, name: Label, address: Text }

// `other` is the business that it was separated from, or the one that that's now merged into. An
// undo keeps the other's contact, unless only the separated one has answered.
pub data Separation { separated: Party, other: Party, keeps_other: Bool }

// The separations that can be undone, with this business on either side.
export query involving(staff: Staff, db: State, id: Text) -> List<Separation> {
  var found = List<Separation>()
  for (separated_id, former_ids) in db.separated_from.all().to_list() {
    if db.duplicates.has(separated_id) { continue }
    for other_id in Set.of(former_ids.map(it => db.kept_for(it))) {
      if id == separated_id or id == other_id {
        found.push(described(staff, db, separated_id, other_id))
      }
    }
  }

  found
}

export mutation undo(staff: Staff, edit db: State, seen: Seen<Separation>) {
  (separated_id, other_id) = (seen.value.separated.id, seen.value.other.id)
  seen.check_unchanged(described(staff, db, separated_id, other_id))
  rejoin(staff, edit db, separated_id, other_id)
}

pub fn can_undo(staff: Staff, db: State, separated_id: Str, other_id: Str) -> Bool {
  var tried = copy db

  // allow(lost-edit): this only tries the undo.
  rejoin(staff, edit tried, separated_id, other_id) catch _ { return false }
  true
}

fn rejoin(staff: Staff, edit db: State, separated_id: Str, other_id: Str) {
  former_id = (db.separated_from.get(separated_id) else []).last_where(
    it => db.kept_for(it) == other_id
  ) else fail calls.invalid("That separation has been undone already.")
  if db.has_answered_alone(separated_id, other_id) {
    duplicates.join(staff, edit db, other_id, separated_id)
  } else {
    duplicates.join(staff, edit db, separated_id, former_id)
  }
}

fn described(staff: Staff, db: State, separated_id: Str, other_id: Str) -> Separation {
  Separation {
    separated: party(staff, db, separated_id),
    other: party(staff, db, other_id),
    keeps_other: not db.has_answered_alone(separated_id, other_id),
  }
}

fn party(staff: Staff, db: State, id: Str) -> Party {
  address = access.entry(staff, db, id).address
  Party { id, name: business_names.outside_chain(staff, db, id), address: "{address}" }
}

// ## Keeping `separated_from` true

pub fn record(edit db: State, separated_id: Str, former_id: Str) {
  db.separated_from.put(
    separated_id,
    (db.separated_from.get(separated_id) else []) + [Text(former_id)],
  )
}

// There's nothing to undo between two that count as one again.
pub fn forget_rejoined(edit db: State) {
  for (id, former_ids) in db.separated_from.all().to_list() {
    left = former_ids.filter(it => db.kept_for(it) != db.kept_for(id))
    if left.is_empty() {
      db.separated_from.remove(id)
    } else if left != former_ids {
      db.separated_from.put(id, left)
    }
  }
}

// A duplicate's separations go with its address, when the business takes that as its contact.
pub fn hand_over(edit db: State, duplicate_id: Str, kept_id: Str) {
  claim identical(db, State { ..old db, separated_from: db.separated_from })

  for former_id in db.separated_from.get(duplicate_id) else [] {
    record(edit db, kept_id, former_id)
  }

  db.separated_from.remove(duplicate_id)
  for (id, former_ids) in db.separated_from.all().to_list() {
    if former_ids.has(duplicate_id) {
      db.separated_from.put(id, former_ids.map(it => if it == duplicate_id {
        Text(kept_id)
      } else {
        copy it
      }))
    }
  }
}
