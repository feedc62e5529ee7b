test "a branch is finished before the next is begun, and the smallest comes first" {
  // Node 0 forks into 1, 3, 5 and into 2, 4.
  links: List<List<Int>> = [[0, 1], [0, 2], [1, 3], [2, 4], [3, 5]]
  expect one_by_one([0, 1, 2, 3, 4, 5], links, 6) == [0, 2, 4, 1, 3, 5]
}

test "the order is kept while the nodes that are left are connected" {
  expect one_by_one([2, 0, 3, 1], [[0, 1, 2, 3]], 4) == [2, 0, 3, 1]
}
