// The rules on what a change may do, by subject. `State.rules` runs them all after every change.
part of state

fn account_rules(before: State, after: State, edit tx: saved_state.Tx) {
  State { people, inviters, .. } = after
  is_brand = is_by_brand(tx)

  // An address is what opens a form, so taking someone else's would open theirs. A new person's
  // has to be the one that their account signs in with.
  keeps_addresses = people.all_changes(before.people, (id, old_person, new_person) => {
    match (old_person, new_person) {
      (some(was), some(now)) => was.address == now.address and (is_brand or id == tx.user_id)
      (none, some(now)) =>
        tx.members.get(id)?.name == now.address and (is_brand or id == tx.user_id)
      else => is_brand or id == tx.user_id
    }
  })

  tx.guard_rule("nobody takes over an account or an address", keeps_addresses)

  own_inviter = Inviter { id: tx.user_id, was_admin: tx.role >= Role.admin.rank }
  names_sender = inviters.all_changes(before.inviters, (id, _, inviter) => {
    if inviter is none { tx.members.get(id)?.invited != true } else { inviter == own_inviter }
  })

  tx.guard_rule("an open invitation says who sent it last", names_sender)

  // A demotion edits none of these rows, so this looks at them all.
  are_still_admins = inviters.all().values().all(inviter => {
    not inviter.was_admin
      or (tx.members.get(inviter.id) is some(sender)
        and sender.role >= Role.admin.rank
        and not sender.disabled)
  })

  tx.guard_rule("no invitation outlasts the admin who sent it", are_still_admins)
}

// What only the brand decides.
fn directory_rules(before: State, after: State, edit tx: saved_state.Tx) {
  is_brand = is_by_brand(tx)

  kept_name =
    tx.keeps_rule("only the brand names itself", is_brand or after.brand_name == before.brand_name)
  proved require kept_name

  // A supplier's answer adds the sources that it names, and that's all.
  only_adds_sources = after.entries.all_old_rows(before.entries, _ => false)
    and is_unchanged(after.factories, before.factories)
    and is_unchanged(after.duplicates, before.duplicates)
    and is_unchanged(after.earlier_kept, before.earlier_kept)
    and is_unchanged(after.separated_from, before.separated_from)
    and is_unchanged(after.dismissed, before.dismissed)
    and is_unchanged(after.dismissed_groups, before.dismissed_groups)
  kept_directory =
    tx.keeps_rule("only the brand edits its directory", is_brand or only_adds_sources)
  proved require kept_directory

  sets_no_place = is_unchanged(after.set_places, before.set_places)
    and is_unchanged(after.set_aside_places, before.set_aside_places)
  kept_places = tx.keeps_rule("only the brand sets a business's place", is_brand or sets_no_place)
  proved require kept_places
}

fn mail_rules(before: State, after: State, edit tx: saved_state.Tx) {
  State { mailings, failed_mail, .. } = after
  is_brand = is_by_brand(tx)

  // Otherwise a supplier could lift a hold, or have an address mailed again.
  only_new_addresses =
    mailings.all_changes(before.mailings, (address, _, _) => { before.entry_at(address) is none })

  tx.guard_rule("only the brand sends a known address its form", is_brand or only_new_addresses)

  // The job that sends the mail has no user.
  keeps_marks = is_brand or tx.user_id == "" or is_unchanged(failed_mail, before.failed_mail)
  tx.guard_rule("no supplier marks or clears a failed mail", keeps_marks)

  // Each form that's mailed is recorded in `mailings`, so this limits any route or job.
  mailed =
    mailings.total_change(before.mailings, mailing => if mailing is :sent(_) { 1 } else { 0 })
  (was_named, is_named) = (before.named_in_day_to(tx.now), after.named_in_day_to(tx.now))
  is_counted = was_named + max(0, mailed) <= is_named
  is_within_limits = is_brand
    or mailed <= 0
    or (was_named + mailed <= daily_limit
      and before.business_of(tx.user_id) is some(id)
      and chain_members.ids_in(before).has(id))
  tx.guard_rule(
    "no supplier has a form mailed from outside the chain, or past the day's limit",
    (is_brand or is_counted) and is_within_limits,
  )
}

fn answer_rules(before: State, after: State, edit tx: saved_state.Tx) {
  State { replies, .. } = after
  (is_brand, own_business) = (is_by_brand(tx), before.business_of(tx.user_id))

  only_own_answer =
    replies.all_changes(before.replies, (id, _, _) => is_brand or own_business == id)
  kept_answers = tx.keeps_rule("only its contact or the brand changes an answer", only_own_answer)
  proved require kept_answers

  is_signed = replies.all_changes(before.replies, (_, _, new_reply) => {
    new_reply is some(saved) and inside(saved).author_id == tx.user_id
  })

  kept_authors = tx.keeps_rule("an answer says who gave it, and isn't erased", is_signed)
  proved require kept_authors
}

fn name_rules(before: State, after: State, edit tx: saved_state.Tx) {
  State { brand_name, people, entries, replies, duplicates, .. } = after

  // A former contact's entry is a copy, which keeps whatever name it had.
  has_visible_names = (brand_name == before.brand_name or names.is_visible(brand_name else ""))
    and people.all_new_values(before.people, person => person.name, name => names.is_visible(name))
    and entries.all_changes(before.entries, (id, old_entry, new_entry) => {
      name = inside(new_entry else return true).name
      names.is_visible(name)
        or duplicates.has(id)
        or (old_entry is some(was) and inside(was).name == name)
    })
    and replies.all_changes(before.replies, (_, _, reply) => {
      inside(reply else return true).answer.has_visible_names()
    })

  tx.guard_rule("every new name can be seen", has_visible_names)
}

fn is_unchanged<K: store.SavedKey, V: Copy + Owned + Equal, By: store.Indexes<K, V>>(
  table: store.Table<K, V, store.InMemory, By>,
  before: store.Table<K, V, store.InMemory, By>,
) -> Bool {
  table.all_changes(before, (_, _, _) => false)
}
