test "two routes to one mill aren't a loop" {
  sources: List<List<Int>> = [[1, 2], [3], [3], []]
  expect caught_in_loops(sources).is_empty()
  expect positions_in_order(sources) == [some(3), some(2), some(1), some(0)]
}

test "a loop catches its members and their customers, but not their sources" {
  expect caught_in_loops([[1], [2], [3, 4], [1], []]) == [0, 1, 2, 3]
  expect caught_in_loops([[], [1]]) == [1]
}

test "an empty chain has no loop" { expect caught_in_loops([]).is_empty() }
