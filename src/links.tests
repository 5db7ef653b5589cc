// Only the built program has the runtime's limits, so test/links.py tries whole commands.
fn after(take start: Position, path: Str) -> Position {
  for name in path.split('/') { start.go_to(name) }
  start
}

test "a position is below a folder by whole names" {
  top = names_in("/lab/a")
  expect after(root, "lab/a").names_below(top) == []
  expect after(root, "lab/b/../a/c/d").names_below(top) == ["c", "d"]
  expect after(root, each("lab", "lab/ab", "lab/a/..", "../a")).names_below(top) is none
}

test "a position below an unknown start isn't taken to be below any folder" {
  expect after(somewhere, each("lab", "lab/a/..")).names_below(names_in(each("/", "/lab"))) is none
}
