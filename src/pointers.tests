fn tree_of(written: [Str]) -> Pointers {
  var tree = Pointers()
  for number, pointer in written { tree.put(pointer.split('/').list()[1..], number) }
  tree
}

test "an index beats a star at the first step that differs, however many stars follow" {
  tree = tree_of(["/*/*/*", "/*/1/2", "/0/*/*", "/0/*/2", "/1/1/2", "/0/1"])
  expect tree.at_top().at_item(0).at_item(1).at_item(2).numbers() == [3, 2, 1, 0]
}

test "on an object, a star is an ordinary name" {
  tree = tree_of(["/*", "/0"])
  expect tree.at_top().at_member("*").numbers() == [0]
  expect tree.at_top().at_member("0").numbers() == [1]
  expect tree.at_top().at_member("a").is_empty()
}
