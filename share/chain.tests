// Builds a business from the positions of each material's sources.
pub fn business(name: Str, materials: List<List<Size>> = [], is_factory: Bool = false) -> Business {
  Business {
    id: name,
    name,
    is_factory,
    asked_at: Moment.epoch(),
    answered_at: if materials.is_empty() { none } else { Moment.epoch() },
    materials: materials.map(sources => Material {
      name: "Cloth",
      sources: sources.map(position => Source { position, named_as: "A source" }),
    }),
  }
}

// Both weavers spin from one mill. So the first factory only seems to have an alternative, while
// the second really has one, and the third needs two things.
pub fn diamond() -> Chain {
  Chain {
    businesses: [
      business("mill"),
      business("other weaver"),
      business("east weaver", [[0]]),
      business("west weaver", [[0]]),
      business("seems safe", [[2, 3]], is_factory: true),
      business("is safe", [[1, 2]], is_factory: true),
      business("needs both", [[1], [3]], is_factory: true),
    ],
  }
}

test "a factory stops when all the sources of one material do" {
  expect diamond().factories_stopped_by([0]) == [4, 6]
  expect diamond().factories_stopped_by([1]) == [6]
  expect diamond().factories_stopped_by([2]).is_empty()
}

test "closing several stops a factory that none of them would stop alone" {
  expect diamond().factories_stopped_by([2, 3]) == [4, 6]
  expect diamond().factories_stopped_by([2, 1]) == [5, 6]
  expect diamond().factories_stopped_by([]).is_empty()
}

test "a factory that closes isn't also counted as stopping" {
  expect diamond().factories_stopped_by([0, 4]) == [6]
}

test "a factory downstream counts once, with or without an alternative" {
  expect diamond().factories_downstream_of([0]) == [4, 5, 6]
  expect diamond().factories_downstream_of([2]) == [4, 5]
}

test "a factory that supplies another doesn't count itself" {
  chain = Chain {
    businesses: [business("knitter", is_factory: true), business("sewer", [[0]], is_factory: true)],
  }

  expect chain.factories_stopped_by([0]) == [1] and chain.factories_downstream_of([0]) == [1]
  expect chain.factories_stopped_by([1]).is_empty()
}

test "a source has to come before its customer" {
  expect not is_in_supply_order([business("own source", [[0]])])
  expect not is_in_supply_order([business("customer", [[1]]), business("source")])
}

test "a tier goes by the longest route from a factory" {
  expect diamond().tiers() == [3, 2, 2, 2, 1, 1, 1]
  shortcut = Chain {
    businesses: [business("mill"), business("weaver", [[0]]), business("sewer", [[0], [1]])],
  }

  expect shortcut.tiers() == [3, 2, 1]
}
