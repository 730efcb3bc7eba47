// What each of the rules in `State.rules` asks of a change, by subject.
part of state

fn is_unchanged<K: store.SavedKey, V: Copy + Owned + Equal, By: store.Indexes<K, V>>(
  table: store.Table<K, V, store.InMemory, By>,
  before: store.Table<K, V, store.InMemory, By>,
) -> Bool {
  table.all_changes(before, (_, _, _) => false)
}

// ## Accounts

// An address is what opens a form, so taking someone else's would open theirs. A new person's has
// to be the one that their account signs in with.
fn takes_over_nobody(before: State, after: State, tx: saved_state.Tx) -> Bool {
  after.people.all_changes(before.people, (id, old_person, new_person) => {
    (is_by_brand(tx) or id == tx.user_id) and match (old_person, new_person) {
      (some(was), some(now)) => was.address == now.address
      (none, some(now)) => tx.members.get(id)?.name == now.address
      else => true
    }
  })
}

fn records_inviters(before: State, after: State, tx: saved_state.Tx) -> Bool {
  own_inviter = Inviter { id: tx.user_id, was_admin: tx.role >= Role.admin.rank }
  after.inviters.all_changes(before.inviters, (id, _, inviter) => {
    if inviter is none { tx.members.get(id)?.invited != true } else { inviter == own_inviter }
  })
}

// A demotion edits none of these rows, so this looks at them all.
fn inviters_are_still_admins(after: State, tx: saved_state.Tx) -> Bool {
  after.inviters.all().values().all(inviter => {
    not inviter.was_admin
      or (tx.members.get(inviter.id) is some(sender)
        and sender.role >= Role.admin.rank
        and not sender.disabled)
  })
}

// ## The directory

// A supplier's answer adds the sources that it names, and that's all.
fn only_adds_entries(before: State, after: State) -> Bool {
  after.entries.all_old_rows(before.entries, _ => false)
    and is_unchanged(after.factories, before.factories)
    and is_unchanged(after.duplicates, before.duplicates)
    and is_unchanged(after.earlier_kept, before.earlier_kept)
    and is_unchanged(after.separated_from, before.separated_from)
    and is_unchanged(after.dismissed, before.dismissed)
    and is_unchanged(after.dismissed_groups, before.dismissed_groups)
}

fn sets_no_place(before: State, after: State) -> Bool {
  is_unchanged(after.set_places, before.set_places)
    and is_unchanged(after.set_aside_places, before.set_aside_places)
}

// ## Mail

// Otherwise a supplier could lift a hold, or have an address mailed again.
fn mails_only_new_addresses(before: State, after: State) -> Bool {
  after.mailings.all_changes(before.mailings, (address, _, _) => before.entry_at(address) is none)
}

// The job that sends the mail has no user, and may change them.
fn keeps_failed_marks(before: State, after: State, tx: saved_state.Tx) -> Bool {
  tx.user_id == "" or is_unchanged(after.failed_mail, before.failed_mail)
}

// Each form that's mailed is recorded in `mailings`, so this limits any route or job.
fn mails_within_limits(before: State, after: State, tx: saved_state.Tx) -> Bool {
  mailed = after.mailings.total_change(before.mailings, it => if it is :sent(_) { 1 } else { 0 })
  (was_named, is_named) = (before.named_in_day_to(tx.now), after.named_in_day_to(tx.now))
  is_counted = was_named + max(0, mailed) <= is_named
  is_allowed = mailed <= 0
    or (was_named + mailed <= daily_limit
      and before.business_of(tx.user_id) is some(id)
      and chain_members.ids_in(before).has(id))
  is_counted and is_allowed
}

// ## Answers

fn changes_only_own_answer(before: State, after: State, tx: saved_state.Tx) -> Bool {
  own_business = before.business_of(tx.user_id)
  after.replies.all_changes(before.replies, (id, _, _) => own_business == id)
}

fn signs_answers(before: State, after: State, tx: saved_state.Tx) -> Bool {
  after.replies.all_changes(before.replies, (_, _, new_reply) => {
    new_reply is some(saved) and inside(saved).author_id == tx.user_id
  })
}

// ## Names

// A former contact's entry is a copy, which keeps whatever name it had.
fn adds_only_visible_names(before: State, after: State) -> Bool {
  State { brand_name, people, entries, replies, duplicates, .. } = after
  (brand_name == before.brand_name or names.is_visible(brand_name else ""))
    and people.all_new_values(before.people, person => person.name, name => names.is_visible(name))
    and entries.all_changes(before.entries, (id, old_entry, new_entry) => {
      name = inside(new_entry else return true).name
      names.is_visible(name)
        or duplicates.has(id)
        or (old_entry is some(was) and inside(was).name == name)
    })
    and replies.all_changes(before.replies, (_, _, reply) => {
      inside(reply else return true).answer.has_visible_names()
    })
}
