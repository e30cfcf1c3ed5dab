test "a search follows edges one way, takes each item once, and ends on a cycle" {
  reached = reach(Set.of([1]), Set.of([(1, 2), (2, 3), (3, 1), (3, 4), (5, 1)]))
  expect reached.keys() == [1, 2, 3, 4]
  expect reached.values().map(trail => trail.via) == [none, 1, 2, 3]
}
