// What the server saves, and the rules that it follows. Rows are held in memory, and each change is
// synced to a log on disk before the reply is sent.
import email { Email }
import server/members
import server/private_rows { Private }
import server/saved_state
import server/store
import ../share/names { BusinessName }
import ./roles { Role }

pub type UserName = Text
  where not it.is_blank() and it.char_count() <= 100, "Enter a name of up to 100 characters."

// `address` is the one that they sign in with, which they've shown is theirs.
pub data Person { name: UserName, address: Text }

// A business in the brand's directory. There's one for each address that has been sent the form.
pub data Entry {
  address: Email,
  name: BusinessName,  // as it was first named
  is_factory: Bool = false,
  asked_at: Moment,
}

pub data EntryIndexes { address: store.Index<Text> }

pub EntryIndexes is store.Indexes<Text, Private<Entry>> {
  fn add_keys(edit self, _id: Text, entry: Private<Entry>) {
    @address.add_unique("{entry.read_for_index(@address).address}")
  }
}

// A private row's key and its owner are both the id of the business that it's about.
pub type State {
  pub people: store.Table<Text, Person> = store.Table(),  // by account id
  pub entries: store.Table<Text, Private<Entry>, store.InMemory, EntryIndexes> = store.Table(),
}

// Returns the id of the business whose form goes to this address.
pub fn State.business_at(self, address: Str) -> Text? {
  @entries.find(it => it.address, address)?.0
}

pub State is store.Tables

pub const database = saved_state.Database<State>.new()

// Users sign in with an email address that they've shown is theirs. Their session is in a cookie.
pub const store_options: saved_state.Options = saved_state.Options {
  members: members.Options {
    token_transport: :cookie,
    names: :confirmed_emails,
    // So that an admin who leaves can be removed by another. Any admin can then demote or disable
    // the rest, so say that in your README.
    top_role: Role.admin.rank,
  },
}

pub State is saved_state.Stored {
  keeps_members = true
  keeps_jobs = true
  staff_role = Role.manager.rank  // The lowest rank for an export that takes `Staff`.

  // This runs after every change, whichever mutation, job or sign-up made it. If a rule is broken,
  // nothing is saved. Each is tested in state.tests.
  fn rules(before: State, after: State, edit tx: saved_state.Tx) {
    State { people, entries } = after
    is_brand = tx.role >= Role.manager.rank

    // An address is what opens a form, so taking someone else's would open theirs.
    keeps_addresses = people.all_changes(before.people, (id, old_person, new_person) => {
      match (old_person, new_person) {
        (some(was), some(now)) => was.address == now.address and (is_brand or id == tx.user_id)
        else => is_brand or id == tx.user_id
      }
    })

    tx.guard_rule("nobody takes over an account or an address", keeps_addresses)

    keeps_directory = entries.all_changes(before.entries, (_, _, _) => is_brand)
    kept_directory = tx.keeps_rule("only the brand edits its directory", keeps_directory)
    proved require kept_directory
  }
}
