// These tests break each rule on purpose. The mutations never do, so nothing else would notice if a
// rule were weakened or removed.
import ./helpers { address_of, buying, origin }

// Ann is the contact at a factory, Bo at its mill, and "left" at one that has left the chain. Each
// business has its contact's name as its id.
fn sample_state() -> State {
  var sample = State {}
  for name in ["ann", "bo", "left"] {
    sample.people.insert(name, Person { name: "Someone", address: "{name}@example.com" })
    put_entry(edit sample, name)
  }

  sample.factories.insert("ann", Moment.epoch())
  sample.namings.insert(Moment.epoch(), 200)
  put_reply(edit sample, "ann", author_id: "ann", source: "bo")
  sample
}

fn put_reply(edit current: State, id: Str, author_id: Str, source: Str? = none) {
  reply = Reply {
    answer: if source is some(name) { buying(id, [[name]]) } else { origin(id) },
    author_id,
    saved_at: Moment.epoch(),
    ever_named: [],
  }

  current.replies.put(id, Private(id, reply))
}

fn put_entry(edit current: State, id: Str, name: BusinessName = "A business") {
  entry = Entry { address: address_of(id), name, asked_at: Moment.epoch() }

  current.entries.put(id, Private(id, entry))
}

// Returns whether the rules let `user_id` make this edit. "mia" is the brand's sourcing manager.
fn is_allowed(user_id: Str, make_edit: fn(edit State)) -> Bool {
  before = sample_state()
  role = if user_id == "mia" { Role.manager } else { Role.supplier }
  var after = copy before, tx = saved_state.fake_tx(user_id, Moment.epoch(), role.rank)
  make_edit(edit after)
  saved_state.run_rules(before, after, edit tx)
  tx.broken_rule is none
}

test "only the brand names itself" {
  expect is_allowed("mia", current => current.brand_name = "Heron")
  expect not is_allowed("ann", current => current.brand_name = "Heron")
}

test "nobody takes over an account or an address" {
  renamed = Person { name: "Ann", address: "ann@example.com" }
  expect is_allowed(each("ann", "mia"), current => current.people.put("ann", renamed))
  expect not is_allowed("bo", current => current.people.put("ann", renamed))
  expect not is_allowed("bo", current => current.people.remove("ann"))
  expect not is_allowed(each("bo", "mia"), current => current.people.put("bo", renamed))
  expect not is_allowed(each("cy", "mia"), current => current.people.put("cy", renamed))
}

// Adds an account that's still invited, and returns its id.
fn add_member(edit tx: saved_state.Tx, name: Str, role: Role) -> Text {
  id = members.add_account(edit tx, "{name}@example.com", members.no_password(), database).id
  members.set_role(edit tx, id, role.rank, members.allowed_by_app(), database)
  id
}

test "an open invitation says who sent it last" {
  var tx = saved_state.fake_tx("mia", Moment.epoch(), Role.manager.rank), before = State {}
  id = add_member(edit tx, "guest", :supplier)
  before.inviters.put(id, Inviter { id: "max", was_admin: false })
  var after = copy before
  sender = each("mia", "ann", "")
  after.inviters.remove(id)
  if sender != "" {
    after.inviters.put(id, Inviter { id: sender, was_admin: false })
  }

  saved_state.run_rules(before, after, edit tx)
  expect (tx.broken_rule is none) == (sender == "mia")
}

test "no invitation outlasts the admin who sent it" {
  var tx = saved_state.fake_tx("ann", Moment.epoch(), Role.admin.rank), current = State {}
  (role, is_disabled) = (each(Role.admin, Role.manager), each(false, true))
  id = add_member(edit tx, "bo", role)
  if is_disabled {
    members.disable(edit tx, id, members.allowed_by_app(), database)
  }

  current.inviters.put("guest", Inviter { id, was_admin: true })
  saved_state.run_rules(current, current, edit tx)
  expect (tx.broken_rule is none) == (role is :admin and not is_disabled)
}

test "only the brand edits its directory" {
  user_id = each("mia", "bo")
  is_brand = user_id == "mia"
  expect is_allowed(user_id, current => put_entry(edit current, "cy"))
  expect is_allowed(user_id, current => put_entry(edit current, "bo", "Renamed")) == is_brand
  expect is_allowed(user_id, current => current.factories.put("bo", Moment.epoch())) == is_brand
  expect is_allowed(user_id, current => current.factories.remove("ann")) == is_brand
  expect is_allowed(user_id, current => current.duplicates.put("ann", "bo")) == is_brand
  expect is_allowed(user_id, current => current.earlier_kept.put("ann", ["bo"])) == is_brand
  expect is_allowed(user_id, current => current.separated_from.put("ann", ["bo"])) == is_brand
  expect is_allowed(user_id, current => current.dismissed_groups.put("1", ["bo"])) == is_brand
  expect is_allowed(user_id, current => current.dismissed.put(("ann", "bo"), Moment.epoch()))
    == is_brand
}

test "only the brand sets a business's place" {
  (user_id, row) = (
    each("mia", "ann", "bo"),
    Private("the brand", Setting { place: TypedPlace { country: "peru" } }),
  )
  is_brand = user_id == "mia"
  expect is_allowed(user_id, current => current.set_places.put("bo", row)) == is_brand
  expect is_allowed(user_id, current => current.set_aside_places.put("bo@example.com", row))
    == is_brand
}

// Mails new addresses, and adds `counted` to the 200 that have been named today.
fn mail_new(edit current: State, count: Int, counted: Int) {
  for i in 0..count { current.mailings.put("new-{i}@example.com", :sent("1")) }
  current.namings.put(Moment.epoch(), 200 + counted)
}

test "only the brand sends a known address its form" {
  user_id = each("mia", "ann", "bo")
  expect (user_id == "mia") == is_allowed(user_id, current => {
    mail_new(edit current, 0, counted: 1)
    current.mailings.put("bo@example.com", :sent("1"))
  })

  expect is_allowed(user_id, current => current.mailings.put("cy@example.com", :held))
}

test "no supplier has a form mailed from outside the chain, or past the day's limit" {
  expect is_allowed(each("ann", "bo"), current => mail_new(edit current, 300, counted: 360))
  expect not is_allowed("bo", current => mail_new(edit current, 301, counted: 301))
  expect not is_allowed("bo", current => mail_new(edit current, 2, counted: 1))
  expect not is_allowed("bo", current => mail_new(edit current, 0, counted: -1))
  expect not is_allowed(
    each("left", "stranger", ""),
    current => mail_new(edit current, 1, counted: 1),
  )
  expect is_allowed("mia", current => mail_new(edit current, 301, counted: 0))
}

test "no supplier marks or clears a failed mail" {
  user_id = each("", "mia", "bo")
  expect is_allowed(user_id, current => current.failed_mail.put("ann@example.com", Moment.epoch()))
    == (user_id != "bo")
}

test "only its contact or the brand changes an answer" {
  author = each("bo", "mia")
  expect is_allowed(author, current => put_reply(edit current, "bo", author))
  expect not is_allowed("ann", current => put_reply(edit current, "bo", "ann"))
  expect not is_allowed("stranger", current => put_reply(edit current, "ann", "stranger"))
}

test "an answer says who gave it, and isn't erased" {
  expect not is_allowed("mia", current => put_reply(edit current, "bo", author_id: "bo"))
  expect not is_allowed(each("ann", "mia"), current => current.replies.remove("ann"))
}

test "every new name can be seen" {
  name: BusinessName = each("Mill", "\u{2800}")
  is_seen = name == "Mill"
  expect is_allowed("mia", current => current.brand_name = name) == is_seen
  expect is_allowed("mia", current => put_entry(edit current, each("bo", "cy"), name)) == is_seen
  renamed = Person { name, address: "bo@example.com" }
  expect is_allowed("bo", current => current.people.put("bo", renamed)) == is_seen
  reply = Reply { answer: origin(name), author_id: "bo", saved_at: Moment.epoch(), ever_named: [] }
  expect is_allowed("bo", current => current.replies.put("bo", Private("bo", reply))) == is_seen
}

test "a business keeps its entry, and owns its rows" {
  expect not is_allowed("mia", current => current.entries.remove("bo"))
  expect not is_allowed("mia", current => put_reply(edit current, "nobody", "mia"))
  expect not is_allowed("ann", current => {
    current.replies.put("ann", Private("bo", inside(current.replies.get("ann") else never)))
  })
}

test "every source that's named has a form" {
  expect not is_allowed("bo", current => put_reply(edit current, "bo", "bo", source: "cy"))
  expect is_allowed("bo", current => {
    put_entry(edit current, "cy")
    put_reply(edit current, "bo", "bo", source: "cy")
  })
}

test "an address that's named keeps its form when its entry gets another" {
  moved = Entry { address: address_of("cy"), name: "A business", asked_at: Moment.epoch() }
  expect not is_allowed("mia", current => current.entries.put("bo", Private("bo", moved)))
  expect is_allowed("mia", current => {
    current.entries.put("bo", Private("bo", moved))
    current.entries.put("former", Private("former", Entry { ..moved, address: address_of("bo") }))
  })
}

test "a duplicate leads straight to a business that's kept" {
  expect not is_allowed("mia", current => current.duplicates.put("ann", each("ann", "nobody")))
  expect not is_allowed("mia", current => {
    put_entry(edit current, "cy")
    current.duplicates.put("cy", "ann")
    current.duplicates.put("ann", "bo")
  })
}

test "the chain has no loop" {
  (author, source) = (each("bo", "mia"), each("ann", "bo"))
  expect not is_allowed(author, current => put_reply(edit current, "bo", author, source))
  expect not is_allowed("mia", current => current.duplicates.put("bo", "ann"))
}

test "nor can a loop be made by moving an address from one entry to another" {
  expect not is_allowed("mia", current => {
    ann = inside(current.entries.get("ann") else never)
    for (id, address) in [("bo", "cy"), ("ann", "bo"), ("bo", "ann")] {
      current.entries.put(id, Private(id, Entry { ..ann, address: address_of(address) }))
    }
  })
}
