// The questionnaire, as the business that's asked sees it. A supplier passes no id, since its
// address says which form is its own.
import calls { Edit }
import server/backend { Tx, User }
import ../share/answer { Answer }
import ../share/names { BusinessName }
import ./access
import ./answering
import ./business_names
import ./loops
import ./state { Entry, Reply, State }

pub data Form {
  brand_name: Text,
  suggested_name: BusinessName?,
  is_factory: Bool,
  answer: Answer?,
  saved_at: Moment?,
  is_saved_by_contact: Bool,
}

pub type OwnForm = not_asked | handed_over | open(Form)

export query mine(user: User, db: State) -> OwnForm {
  if access.is_former_contact(db, user) { return :handed_over }
  own = access.own_business(db, user) else return :not_asked
  :open(form_of(db, own.id, own.entry, own.reply))
}

const no_form = calls.forbidden("There's no form for your address.")

// All that answering tells a supplier. `db` has the new answer in it, and is asked only whether
// that has made a loop.
spec fn reply_to(db: State, own: access.OwnBusiness, typed: Edit<Answer?>) -> Answer
    fails calls.CallError {
  (answer, _) = answering.checked(own.reply, typed)
  if not loops.has_no_loop(db) { fail answering.loop_refusal(answer, own.entry.address) }
  answer
}

export mutation answer(user: User, edit db: State, edit tx: Tx, answer: Edit<Answer?>) -> Answer? {
  spec asked = access.own_business(old db, user)
  claim if asked is none { fails calls.CallError(sent) and sent == no_form }
  claim if asked is some(own) and reply_to(db, own, answer) fails refusal {
    fails calls.CallError(sent) and sent == refusal
  }

  claim if asked is some(own) and reply_to(db, own, answer) returns saved {
    succeeds and result == saved and db.reply_of(own.id)?.answer == saved
  }

  own = access.own_business(db, user) else fail no_form
  saved = answering.save(edit db, edit tx, own.id, own.reply, answer)
  if not loops.caught(db).is_empty() { fail answering.loop_refusal(saved, own.entry.address) }
  saved
}

pub fn form_of(db: State, id: Str, entry: Entry, reply: Reply?) -> Form {
  Form {
    brand_name: db.brand_name else "",
    suggested_name: business_names.suggested_on_form(db, id, entry),
    is_factory: db.is_factory(id),
    answer: reply?.answer.with_location_read(),
    saved_at: reply?.saved_at,
    is_saved_by_contact: reply is some(saved) and db.business_of(saved.author_id) == id,
  }
}
