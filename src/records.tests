test "the layout, worked by hand" {
  bytes = List.filled_by(2 * record_size, i => u8(i))
  second = load(bytes, 1)
  expect second.normal == [0x3534_3332, 0x3938_3736, 0x3d3c_3b3a]
  expect second.corners[0][0] == 0x4140_3f3e and second.corners[2][2] == 0x6160_5f5e
  expect second.tag == 0x6362
}

test "a triangle is loaded as it was stored" (triangle: Triangle) {
  var bytes = List.filled(2 * record_size, u8(0))
  store(edit bytes, 1, triangle)
  expect load(bytes, 1) == triangle
  expect bytes[..record_size].all(byte => byte == 0)
}

test "a count of up to 100,000,000 is believed" {
  header = concat([List.filled(80, u8(0)), u32(100_000_000).le_bytes()])
  expect check_complete(header, 5_000_000_083) fails :too_few(99_999_999, 100_000_000)
  expect check_complete(header, 5_000_000_084) succeeds
  expect check_complete(concat([header[..80], u32(100_000_001).le_bytes()]), 84) succeeds
}
