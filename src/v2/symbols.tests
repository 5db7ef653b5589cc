// Returns the size of the stream.
fn expect_round_trip(values: [u32]) -> Size {
  var stream = List<u8>()
  write(values, edit stream)
  var input = cursor.new(stream)
  expect read(edit input, values.size) == values
  expect input.is_at_end()
  stream.size
}

test "any values come back" (values: List<u32>) {
  for part in (values + values).chunks(max_count) { _ = expect_round_trip(part) }
}

test "the longest list comes back, with every value different" {
  _ = expect_round_trip(List.filled_by(max_count, i => u32(i * i)))
}

test "the commonest value is the cheapest, though it isn't the first" {
  expect expect_round_trip([u32(7)] + List.filled(1_000, u32(1 << 20))) < 20
}

test "a place beyond the dictionary is refused" {
  var stream: List<u8> = [1, 9]
  rice.write_numbers([1], edit stream)
  var input = cursor.new(stream)
  expect read(edit input, 1) fails Damage.malformed
}
