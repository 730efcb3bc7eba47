// A distant mill may answer by phone and never sign in, so the brand can fill in its form for it.
import calls { Edit }
import server/backend { Staff, Tx }
import ../share/answer { Answer }
import ./access
import ./answering
import ./forms { Form }
import ./loops
import ./state { State }

export query form(staff: Staff, db: State, id: Text) -> Form {
  forms.form_of(db, id, access.entry(staff, db, id), access.reply(staff, db, id))
}

export mutation answer(
  staff: Staff,
  edit db: State,
  edit tx: Tx,
  id: Text,
  answer: Edit<Answer?>,
) -> Answer? {
  // `db` has the new answer in it, though a refusal saves nothing.
  claim if access.entry(staff, old db, id) returns entry
      and answering.checked(access.reply(staff, old db, id), answer) returns (typed, _)
      and not loops.has_no_loop(db) {
    fails calls.CallError(sent) and answering.blames_first_to_loop(db, typed, entry.address, sent)
  }

  address = access.entry(staff, db, id).address
  saved = answering.save(edit db, edit tx, id, access.reply(staff, db, id), answer)
  if not loops.caught(db).is_empty() {
    fail answering.loop_refusal_for_brand(staff, db, saved, address)
  }

  saved
}
