import ./samples { crown, records_of }

fn decoded(bytes: [u8]) -> List<u8> {
  block = parse(bytes)
  var triangles = List.filled(block.triangle_count * record_size, u8(0))
  block.restore(block.decode_shape(), edit triangles)
  triangles
}

test "a block that fills a run exactly, or just spills over, comes back" {
  set_time_limit(120s)
  triangles = records_of(crown(91)[..each(run_size, run_size + 1)])
  expect decoded(encode(triangles)) == triangles
}

test "each run has the recipe that suits it" {
  set_time_limit(120s)
  var triangles = crown(92)
  for edit triangle in triangles[run_size..] { triangle.normal = [0; 3] }
  bytes = encode(records_of(triangles))
  expect parse(bytes).runs.map(run => normals.recipe_of(run.normals).description()) == [
    "(b - a) x (c - a) in single precision, divided by its length",
    "the same as the normal before",
  ]
}

test "a count that's out of range, or bytes after the last stream, are refused" {
  var bytes = List<u8>()
  leb128.put(edit bytes, u64(each(0, max_block_size + 1)))
  expect parse(bytes) fails Damage.malformed
  expect parse(encode(records_of(crown(2))) + [0]) fails Damage.malformed
}
