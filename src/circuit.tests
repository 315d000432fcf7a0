fn ring() -> Circuit {
  links = [(0, 1), (1, 2), (2, 3), (3, 0)].map(((from, to)) => Link { from, to })
  Circuit { node_count: 5, links, pins: [] }
}

test "linked nodes are one group, and a node with no link is alone" {
  expect ring().trace([]) == [0, 0, 0, 0, 4]
}

test "it takes two cuts to open a ring" {
  expect ring().trace([1]) == [0, 1, 0, 0, 4]
  expect ring().trace([1, 3]) == [0, 1, 2, 3, 4]
}
