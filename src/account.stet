// Joining, signing in, and a user's own account.
import calls
import server/backend { Password, Session, User }
import ./account_mail
import ./field_checks
import ./roles { Role }
import ./state { database, State }

pub type UserName = state.UserName

pub fn name_of(db: State, user_id: Str) -> Text { db.people.get(user_id)?.name else "" }

pub data Me { name: Text, address: Text, is_staff: Bool, is_admin: Bool }

export query me(user: User, db: State) -> Me {
  person = db.people.get(user.id) else panic("each account is saved with its person")
  Me {
    name: person.name,
    address: person.address,
    is_staff: user.role >= Role.manager.rank,
    is_admin: user.role >= Role.admin.rank,
  }
}

// The page calls this twice: the first call mails a code, and the second brings it. Without that, a
// stranger could take someone's address, and be given the form that was sent to it. The
// function that's passed last runs in the transaction that adds the user. It can refuse them or
// save rows.
export mutation join(
  edit session: Session,
  name: UserName,
  email: Text,
  password: Password,
  code: Text?,
) by anyone {
  safe to repeat

  field_checks.check_visible(name, field: "name")
  account_mail.check_can_send()
  backend.sign_up_with_code(edit session, email, password, code, database, (draft, user) => {
    draft.state.people.insert(user.id, state.Person { name, address: user.name })
  })
}

export mutation sign_in(edit session: Session, email: Text, password: Password) by anyone {
  safe to repeat

  backend.sign_in(edit session, email, password, database)
}

export mutation change_password(
  edit session: Session,
  user: User,
  old_password: Password,
  new_password: Password,
) {
  backend.change_password(edit session, user, old_password, new_password, database, (_, _) => {})
}
