test "names that differ only in case take turns, in case the disk can't tell them apart" {
  inputs = ["b/É.stl", "c.stl", "B/é.STL", "b/e\u{301}.stl"].map(path => Input { path, size: 0 })
  expect rounds_of(inputs, :packing).map(round => round.map(batch => batch.size)) == [[3, 1]]
}

test "inputs below another's name wait for it, but not for each other" {
  inputs = ["a/b/c", "a/B", "a/d", "a/e", "A", "f"].map(path => Input { path, size: 0 })
  expect rounds_of(inputs, :packing).map(round => round.map(batch => copy batch[0].path))
    == [["A", "f"], ["a/B", "a/d", "a/e"], ["a/b/c"]]
}
