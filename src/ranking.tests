test "only the symbols in the range count, and a tie keeps its order" {
  costs: List<List<Cost>> = [[0, 5, 5, 0], [9, 1, 2, 9], [0, 9, 1, 0]]
  expect rank(costs, 1, 3).map(ranked => (ranked.index, ranked.cost)) == [(1, 3), (0, 10), (2, 10)]
}

test "a total may be more than one cost can hold" {
  expect total([4_000_000_000, 4_000_000_000]) == 8_000_000_000
}
