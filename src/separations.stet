// Undoing a separation, which may have taken either business off the map.
import calls { Seen }
import server/backend { Staff }
import ../share/names { Label }
import ./access
import ./business_names
import ./duplicates
import ./merge_history
import ./state { State }

pub data Party { id: Text, name: Label, address: Text }

// `other` is the business that it was separated from, or the one that that's now merged into. An
// undo keeps the other's contact, unless only the separated one has answered.
pub data Separation { separated: Party, other: Party, keeps_other: Bool }

// The separations that can be undone, with this business on either side.
export query involving(staff: Staff, db: State, id: Text) -> List<Separation> {
  merge_history.undoable_at(db, id)
    .map(((separated, other)) => described(staff, db, separated, other))
}

export mutation undo(staff: Staff, edit db: State, seen: Seen<Separation>) {
  (separated_id, other_id) = (seen.value.separated.id, seen.value.other.id)
  seen.check_unchanged(described(staff, db, separated_id, other_id))
  rejoin(staff, edit db, separated_id, other_id)
}

pub fn can_undo(staff: Staff, db: State, separated_id: Str, other_id: Str) -> Bool {
  var tried = copy db

  // allow(lost-edit): this only tries the undo.
  rejoin(staff, edit tried, separated_id, other_id) catch _ { return false }
  true
}

fn rejoin(staff: Staff, edit db: State, separated_id: Str, other_id: Str) {
  into_id = merge_history.undone_into(db, separated_id, other_id)
    else fail calls.invalid("That separation has been undone already.")
  if db.has_answered_alone(separated_id, other_id) {
    duplicates.join(staff, edit db, other_id, separated_id)
  } else {
    duplicates.join(staff, edit db, separated_id, into_id)
  }
}

fn described(staff: Staff, db: State, separated_id: Str, other_id: Str) -> Separation {
  Separation {
    separated: party(staff, db, separated_id),
    other: party(staff, db, other_id),
    keeps_other: not db.has_answered_alone(separated_id, other_id),
  }
}

fn party(staff: Staff, db: State, id: Str) -> Party {
  address = access.entry(staff, db, id).address
  Party { id, name: business_names.outside_chain(staff, db, id), address: "{address}" }
}
