// Proves that a supplier's form depends on nothing but its own rows. Nothing calls this. What it's
// told by answering is claimed of `forms.answer`, and privacy.tests tries all the other routes.
import server/backend { Staff, User }
import ./forms
import ./on_behalf
import ./state { State }

// The two states may differ in anything else: every other answer, entry and account, who has named
// this business and what they called it, and what has been merged into it.
pub proof fn a_form_shows_only_its_own_rows(user: User, first: State, second: State) {
  require first.brand_name == second.brand_name
  require first.people.row(user.id) == second.people.row(user.id)
  require if first.people.row(user.id) is some(person) {
    first.is_held(person.address) == second.is_held(person.address) and every id: Text {
      if first.is_at(id, person.address) or second.is_at(id, person.address) {
        has_same_rows(first, second, id)
      }
    }
  }

  claim forms.mine(user, first) == forms.mine(user, second)
}

// The contact can read whatever the brand sends on its behalf. So the brand starts from just the
// form that the contact would see, which has nothing of another's answer in it.
pub proof fn the_brand_fills_in_the_same_form(staff: Staff, user: User, db: State, id: Text) {
  require db.business_of(user.id) == id and db.entries.row(id)?.owner == id
  require db.replies.row(id) is none or db.replies.row(id)?.owner == id

  claim on_behalf.form(staff, db, id) returns form and forms.mine(user, db) == :open(form)
}

// A business's entry has the brand's name for it only if the brand added it as a factory.
spec fn has_same_rows(first: State, second: State, id: Str) -> Bool {
  first.entry_of(id)?.address == second.entry_of(id)?.address
    and first.replies.row(id) == second.replies.row(id)
    and author_address(first, id) == author_address(second, id)
    and (first.duplicates.row(id) is none) == (second.duplicates.row(id) is none)
    and first.is_factory(id) == second.is_factory(id)
    and first.factories.row(id) == second.factories.row(id)
    and first.entries.row(id)?.owner == second.entries.row(id)?.owner
    and (first.factories.row(id) is none or first.entry_of(id)?.name == second.entry_of(id)?.name)
}

// The form says whether its answer was entered by its own contact.
spec fn author_address(db: State, id: Str) -> Text? {
  db.people.row((try db.reply_of(id)).author_id)?.address
}
