// What the server saves, and the rules that it follows. Rows are held in memory, and each change is
// synced to a log on disk before the reply is sent.
part state_rules

import email { Email }
import server/members
import server/private_rows { Private }
import server/saved_state
import server/store
import ../share/answer { Answer, Material }
import ../share/names
import ../share/names { BusinessName }
import ../share/place { TypedPlace }
import ./chain_members
import ./loops
import ./roles { Role }

pub type UserName = Text
  where not it.is_blank() and it.char_count() <= 100, "Enter a name of up to 100 characters."

// `address` is the one that they sign in with, which they've shown is theirs.
pub data Person { name: UserName, address: Text }

// Who last sent someone's invitation.
pub data Inviter { id: Text, was_admin: Bool }

// A business in the brand's directory. There's one for each address that has been named.
pub data Entry {
  address: Email,
  name: BusinessName,  // its name on file. Ask business_names.stet what it goes by.
  asked_at: Moment,
  reminded_at: Moment? = none,
}

pub data EntryIndexes { address: store.Index<Text> }

pub EntryIndexes is store.Indexes<Text, Private<Entry>> {
  fn add_keys(edit self, _id: Text, entry: Private<Entry>) {
    @address.add_unique("{entry.read_for_index(@address).address}")
  }
}

// A business's latest answer. `ever_named` has the addresses in its earlier answers too.
pub data Reply { answer: Answer, author_id: Text, saved_at: Moment, ever_named: List<Email> }

// Where the brand says that a business is.
pub data Setting { place: TypedPlace }

// What has become of an address's form. One that's held isn't mailed, and doesn't open.
pub type Mailing = held | sent(latest_letter_id: Text)

// How many addresses the chain's suppliers may name in a day, between them, before forms are held.
pub const daily_limit = 500
pub const day = 24h

pub data DuplicateIndexes { kept: store.Index<Text> }

pub DuplicateIndexes is store.Indexes<Text, Text> {
  fn add_keys(edit self, _duplicate_id: Text, kept_id: Text) { @kept.add(kept_id) }
}

// An entry's or a reply's key and its owner are both the id of the business that it's about.
pub type State {
  pub brand_name: BusinessName? = none,
  pub people: store.Table<Text, Person> = store.Table(),  // by account id
  pub entries: store.Table<Text, Private<Entry>, store.InMemory, EntryIndexes> = store.Table(),
  pub factories: store.Table<Text, Moment> = store.Table(),  // when each became one, by its id
  pub replies: store.Table<Text, Private<Reply>> = store.Table(),

  // For each entry that has been merged, the id of the one that was kept. merge_history.stet keeps
  // this table and the next two.
  pub duplicates: store.Table<Text, Text, store.InMemory, DuplicateIndexes> = store.Table(),

  // For a duplicate whose business has since been merged too, the ids that it led to before, with
  // the earliest first. An undo of one of those merges takes it back.
  pub earlier_kept: store.Table<Text, List<Text>> = store.Table(),

  // For an entry that has been separated, the ids that it had been merged into, with the earliest
  // first. Each goes once the two count as one again.
  pub separated_from: store.Table<Text, List<Text>> = store.Table(),

  // When the brand said that two businesses only look alike, by their ids in order.
  pub dismissed: store.Table<(Text, Text), Moment> = store.Table(),

  // The ids in each larger group that the brand has said only look alike.
  pub dismissed_groups: store.Table<Text, List<Text>> = store.Table(),

  // By address, so that it stays with the address at a change of contact. One that has no row was
  // mailed by an earlier release.
  pub mailings: store.Table<Text, Mailing> = store.Table(),

  // When the latest mail to an address was refused or given up on.
  pub failed_mail: store.Table<Text, Moment> = store.Table(),

  // How many addresses the chain's suppliers named at each moment, for the last day or so.
  pub namings: store.Table<Moment, Int> = store.Table(),

  // By the business's id. A duplicate's waits for a separation.
  pub set_places: store.Table<Text, Private<Setting>> = store.Table(),

  // What had been set for a duplicate, by its address, while that's the kept business's contact.
  pub set_aside_places: store.Table<Text, Private<Setting>> = store.Table(),

  // By the invited account's id, until it accepts. An earlier release didn't record these.
  pub inviters: store.Table<Text, Inviter> = store.Table(),
}

pub spec fn State.entry_of(self, id: Str) -> Entry? { inside(try @entries.row(id)) }

// Whether this is the entry for an address, in any mix of capitals.
pub spec fn State.is_at(self, id: Str, address: Str) -> Bool {
  @entries.row(id) is some(entry) and inside(entry).address.text() == address.lower_ascii()
}

// Whether an address is this business's own, or that of an entry that has been merged into it.
pub spec fn State.stands_for(self, address: Str, business: Str) -> Bool {
  any id: Text {
    @is_at(id, address) and (@duplicates.row(id) else id) == business
  }
}

// An entry's address is in lower case, but an account's is kept as it was typed.
pub fn State.entry_at(self, address: Str) -> Text? {
  claim every id: Text { (result == id) == @is_at(id, address) }

  @entries.find(it => it.address, address.lower_ascii())?.0
}

// Returns the id of the business that an address stands for, after any merge.
pub fn State.business_at(self, address: Str) -> Text? {
  claim every id: Text { (result == id) == @stands_for(address, id) }

  @kept_for(try @entry_at(address))
}

pub fn State.kept_for(self, id: Str) -> Text { @duplicates.get(id) else id }

pub fn State.duplicates_of(self, kept_id: Str) -> List<Text> {
  claim every id: Text { result.has(id) == (@duplicates.row(id) == kept_id) }

  @duplicates.all_with_key(it => it.kept, kept_id).keys()
}

// A factory that's merged keeps its row, so that an undo brings it back as one.
pub fn State.is_factory(self, id: Str) -> Bool {
  claim result == @has_factory(id)

  @factories.has(id) or @duplicates_of(id).any(duplicate => @factories.has(duplicate))
}

pub spec fn State.has_factory(self, id: Str) -> Bool {
  any factory: Text {
    @factories.row(factory) is not none and (factory == id or @duplicates.row(factory) == id)
  }
}

pub fn State.is_held(self, address: Str) -> Bool {
  @mailings.get(address.lower_ascii()) is some(:held)
}

pub fn State.named_in_day_to(self, now: Moment) -> Int {
  @namings.all().after(now - day).values().sum()
}

// Returns the id of the business that this account answers for. A merge never makes that another.
pub fn State.business_of(self, user_id: Str) -> Text? {
  claim every id: Text {
    (result == id)
      == (@people.row(user_id) is some(person)
        and @is_at(id, person.address)
        and @duplicates.row(id) is none
        and not @is_held(person.address))
  }

  address = (try @people.get(user_id)).address
  id = try @entry_at(address)
  if @duplicates.has(id) or @is_held(address) { none } else { id }
}

// If so, a merge of the two has to keep the first, so that its answer counts.
pub fn State.has_answered_alone(self, id: Str, other_id: Str) -> Bool {
  @replies.has(id) and not @replies.has(other_id)
}

pub spec fn State.reply_of(self, id: Str) -> Reply? { inside(try @replies.row(id)) }

pub spec fn State.setting_of(self, id: Str) -> TypedPlace? { inside(try @set_places.row(id)).place }

// What a business's saved answer lists. It has none if it's an origin, or if it hasn't answered.
pub spec fn State.materials_of(self, id: Str) -> [Material] {
  if @replies.row(id) is some(stored) and inside(stored).answer.supply is :buys(listed) {
    listed
  } else {
    []
  }
}

pub fn is_by_brand(tx: saved_state.Tx) -> Bool { tx.role >= Role.manager.rank }

pub State is store.Tables

pub const database = saved_state.Database<State>.new()

// Users sign in with an email address that they've shown is theirs. Their session is in a cookie.
pub const store_options: saved_state.Options = saved_state.Options {
  members: members.Options {
    token_transport: :cookie,
    names: :confirmed_emails,
    // So that an admin who leaves can be removed by another.
    top_role: Role.admin.rank,
  },
}

pub State is saved_state.Stored {
  keeps_members = true
  keeps_jobs = true
  staff_role = Role.manager.rank  // The lowest rank for an export that takes `Staff`.

  // This runs after every change, whichever mutation, job or sign-up made it. If a rule is broken,
  // nothing is saved. state_rules.stet says what each asks, and state.tests breaks each.
  fn rules(before: State, after: State, edit tx: saved_state.Tx) {
    // A new table won't compile until it's listed here, so that it isn't left without a rule.
    State {
      brand_name: _,
      people: _,
      entries: _,
      factories: _,
      replies: _,
      duplicates: _,
      earlier_kept: _,
      separated_from: _,
      dismissed: _,
      dismissed_groups: _,
      mailings: _,
      failed_mail: _,
      namings: _,
      set_places: _,
      set_aside_places: _,
      inviters: _,
    } = after

    is_brand = is_by_brand(tx)

    // Accounts
    tx.guard_rule(
      "nobody takes over an account or an address",
      takes_over_nobody(before, after, tx),
    )
    tx.guard_rule("an open invitation says who sent it last", records_inviters(before, after, tx))
    tx.guard_rule(
      "no invitation outlasts the admin who sent it",
      inviters_are_still_admins(after, tx),
    )

    // The directory. A rule is only proved of every route if its `proved require` is right here.
    kept_name = tx.keeps_rule(
      "only the brand names itself",
      is_brand or after.brand_name == before.brand_name,
    )
    proved require kept_name
    kept_directory = tx.keeps_rule(
      "only the brand edits its directory",
      is_brand or only_adds_entries(before, after),
    )
    proved require kept_directory
    kept_places = tx.keeps_rule(
      "only the brand sets a business's place",
      is_brand or sets_no_place(before, after),
    )
    proved require kept_places

    // Mail
    tx.guard_rule(
      "only the brand sends a known address its form",
      is_brand or mails_only_new_addresses(before, after),
    )
    tx.guard_rule(
      "no supplier marks or clears a failed mail",
      is_brand or keeps_failed_marks(before, after, tx),
    )
    tx.guard_rule(
      "no supplier has a form mailed from outside the chain, or past the day's limit",
      is_brand or mails_within_limits(before, after, tx),
    )

    // Answers
    kept_answers = tx.keeps_rule(
      "only its contact or the brand changes an answer",
      is_brand or changes_only_own_answer(before, after, tx),
    )
    proved require kept_answers
    kept_authors = tx.keeps_rule(
      "an answer says who gave it, and isn't erased",
      signs_answers(before, after, tx),
    )
    proved require kept_authors

    // Names
    tx.guard_rule("every new name can be seen", adds_only_visible_names(before, after))
  }

  // These are true of all the rows, and a new release tests them on the rows that it starts with.
  fn invariants(before: State, after: State, edit checks: saved_state.Checks) {
    State { entries, replies, duplicates, .. } = after

    keeps_owners = entries.all_changes(before.entries, (id, _, entry) => entry?.owner == id)
      and replies.all_changes(
        before.replies,
        (id, _, reply) => reply?.owner == id and entries.has(id),
      )
    checks.guard_rule("a business keeps its entry, and owns its rows", keeps_owners)

    sources_are_asked = replies.all_changes(before.replies, (_, _, reply) => {
      saved = reply else return true
      inside(saved).answer
        .sources()
        .all(source => after.business_at("{source.address}") is not none)
    })

    // An answer that didn't change may name the address that an entry had.
    addresses_stay = entries.all_old_rows(before.entries, entry => {
      after.entry_at("{inside(entry).address}") is not none
    })

    checks.guard_rule("every source that's named has a form", sources_are_asked and addresses_stay)

    merges_are_direct = duplicates.all_changes(before.duplicates, (id, _, kept_id) => {
      kept = kept_id else return true
      entries.has(id)
        and entries.has(kept)
        and not duplicates.has(kept)
        and after.duplicates_of(id).is_empty()
    })

    checks.guard_rule("a duplicate leads straight to a business that's kept", merges_are_direct)

    is_chain_unchanged = is_unchanged(entries, before.entries)
      and is_unchanged(replies, before.replies)
      and is_unchanged(duplicates, before.duplicates)
    checks.guard_rule(
      "the chain has no loop",
      is_chain_unchanged or loops.caught(after).is_empty(),
      message: "That would make a supply loop.",
    )

    // A change that's searched has no loop, and one that isn't has left these rows as they were.
    proved require if checks.have_passed() { is_chain_unchanged or loops.has_no_loop(after) }
    proved require if checks.have_passed() and is_chain_unchanged and not loops.has_no_loop(after) {
      loops.has_same_links(before, after)
    }
  }
}

// The rules judge every business's rows.
fn inside<T>(stored: Private<T>) -> read T {
  from stored

  stored.read(private_rows.read_as(stored.owner)) else never
}
