// The questionnaire, as the business that's asked sees it. A supplier passes no id, since its
// address says which form is its own.
import calls { Edit }
import server/backend { Tx, User }
import ../share/answer { Answer }
import ../share/names { BusinessName }
import ./access
import ./answering
import ./state { State }

pub data Form {
  brand_name: Text,
  suggested_name: BusinessName?,
  is_factory: Bool,
  answer: Answer?,
  saved_at: Moment?,
  is_saved_by_brand: Bool,
}

pub type OwnForm = not_asked | open(Form)

export query mine(user: User, db: State) -> OwnForm {
  own = access.own_business(db, user) else return :not_asked
  is_factory = db.factories.has(own.id)
  :open(Form {
    brand_name: db.brand_name else "",
    // What a customer called them is part of that customer's answer.
    suggested_name: if is_factory { own.entry.name } else { none },
    is_factory,
    answer: own.reply?.answer,
    saved_at: own.reply?.saved_at,
    is_saved_by_brand: own.reply is some(reply) and reply.author_id != user.id,
  })
}

export mutation answer(user: User, edit db: State, edit tx: Tx, answer: Edit<Answer?>) -> Answer? {
  own = access.own_business(db, user) else fail calls.forbidden("There's no form for your address.")
  typed = answer.over(own.reply?.answer) else fail calls.invalid("Fill in the form first.")
  answering.save(edit db, edit tx, own.id, own.reply, typed)
  typed
}
