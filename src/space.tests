test "gaps are filled from the start before the file grows" {
  var space = Space.new(7)
  space.mark([5, 3])
  expect space.allocate(2) == [2, 4]
  expect space.page_count() == 7
  expect space.allocate(3) == [6, 7, 8]
  expect space.page_count() == 9
}

test "a full file can only grow" {
  var space = Space.full(7, Set())
  expect space.allocate(2) == [7, 8]
}

test "a file grows past its reserved pages" {
  var space = Space.full(7, Set.of([3, 7, 9, 10, 0xffff_ffff]))
  expect space.allocate(2) == [8, 11]
  expect space.page_count() == 12
}
