import ./chain { Business, business, diamond }

fn summary(chain: Chain, ranking: [Ranked]) -> List<Text> {
  ranking.map(ranked => "{chain.businesses[ranked.position].name} {ranked.factories.size}")
}

test "risks are ranked by the factories that would stop" {
  expect summary(diamond(), risks(diamond())) == ["mill 2", "other weaver 1", "west weaver 1"]
}

test "of two risks that tie, the nearer comes first" {
  chain = Chain {
    businesses: [
      business("farm"),
      business("mill", [[0]]),
      business("sewer", [[1]], is_factory: true),
    ],
  }

  expect summary(chain, risks(chain)) == ["mill 1", "farm 1"]
}

test "the unanswered are ranked by the factories downstream, and not by those that would stop" {
  expect summary(diamond(), unanswered(diamond())) == ["mill 3", "other weaver 2"]
}

test "of two unanswered that tie, the one that has waited longer comes first" {
  chain = Chain {
    businesses: [
      Business { ..business("asked today"), asked_at: Moment.epoch() + 24h },
      business("asked yesterday"),
      business("a silent factory", is_factory: true),
      business("sewer", [[0, 1]], is_factory: true),
    ],
  }

  expect summary(chain, unanswered(chain))
    == ["asked yesterday 1", "asked today 1", "a silent factory 0"]
}

test "an empty chain has nothing to rank" {
  expect risks(Chain { businesses: [] }).is_empty()
    and unanswered(Chain { businesses: [] }).is_empty()
}

test shared_ranks {
  []                 => []
  [2, 2, 1]          => [1, 1, 3]
  [5, 3, 3, 3, 0, 0] => [1, 2, 2, 2, 5, 5]
}
