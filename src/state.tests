// These tests break each rule on purpose. The mutations never do, so nothing else would notice if a
// rule were weakened or removed.

// Ann is the contact at a factory, and Bo at a mill. Each business has its contact's name as its
// id.
fn sample_state() -> State {
  var sample = State {}
  for name in ["ann", "bo"] {
    sample.people.insert(name, Person { name: "Someone", address: "{name}@example.com" })
    put_entry(edit sample, name, is_factory: name == "ann")
  }

  sample
}

fn address_of(name: Str) -> Email {
  Email.read("{name}@example.com") else panic("that's an address")
}

fn put_entry(edit current: State, id: Str, is_factory: Bool = false) {
  entry = Entry {
    address: address_of(id),
    name: "A business",
    is_factory,
    asked_at: Moment.epoch(),
  }

  current.entries.put(id, Private(id, entry))
}

// Returns whether the rules let `user_id` make this edit. "mia" is the brand's sourcing manager.
fn is_allowed(user_id: Str, make_edit: fn(edit State)) -> Bool {
  before = sample_state()
  role = if user_id == "mia" { Role.manager } else { Role.supplier }
  var after = copy before, tx = saved_state.fake_tx(user_id, Moment.epoch(), role.rank)
  make_edit(edit after)
  saved_state.run_rules(before, after, edit tx)
  tx.broken_rule is none
}

test "nobody takes over an account or an address" {
  renamed = Person { name: "Ann", address: "ann@example.com" }
  expect is_allowed(each("ann", "mia"), current => current.people.put("ann", renamed))
  expect not is_allowed("bo", current => current.people.put("ann", renamed))
  expect not is_allowed("bo", current => current.people.remove("ann"))
  expect not is_allowed(each("bo", "mia"), current => current.people.put("bo", renamed))
}

test "only the brand edits its directory" {
  expect is_allowed("mia", current => put_entry(edit current, "bo", is_factory: true))
  expect not is_allowed(
    "bo",
    current => put_entry(edit current, each("bo", "cy"), is_factory: true),
  )
  expect not is_allowed("bo", current => current.entries.remove("ann"))
}
