import ./chain { Business, business, diamond }
import ./place { typed_place }

// The chain that `diamond` describes, with each business at the place that has its position.
fn placed(labels: List<Text>) -> Chain {
  var businesses = diamond().businesses
  for i, label in labels { businesses[i].own_place = typed_place(label).place() }
  Chain { businesses }
}

fn ranking_of(chain: Chain) -> List<(Text, List<Int>, List<Int>, List<Int>)> {
  losses(chain, whereabouts.areas(chain))
    .map(it => (it.area.place.name(), it.closed, it.stopped, it.only_together))
}

test "a place loses the factories in it and those that stop, and marks what no one business stops" {
  expect ranking_of(placed(["Peru", "", "Chad", "Chad", "", "Chad", "Mali"]))
    == [("Chad", [5], [4, 6], [4]), ("Peru", [], [4, 6], []), ("Mali", [6], [], [])]
}

test "a place that loses nothing is ranked too" {
  expect ranking_of(placed(["", "", "Chad"])) == [("Chad", [], [], [])]
}

test "those that lack a country or a town are ranked by the factories downstream" {
  chain = placed(["Lima, Peru", "Peru", "", "Lima, Peru", "Lima, Peru", "", "Lima, Peru"])
  expect unplaced(chain).map(it => (it.position, it.factories.size)) == [(2, 2), (1, 2), (5, 0)]
}
