import random

// Returns the size of the stream.
fn expect_round_trip(numbers: [u16]) -> Size {
  var stream = List<u8>()
  write_numbers(numbers, edit stream)
  var input = cursor.new(stream)
  expect read_numbers(edit input, numbers.size) == numbers
  expect input.is_at_end()
  stream.size
}

test "any numbers come back" (numbers: List<u16>) { _ = expect_round_trip(numbers) }

test "small numbers come back, with a few large ones among them" (seed: u64, count: u8) {
  var rng = random.new(seed)
  _ = expect_round_trip(List.filled_by(count, _ => {
    u16(rng.below(if rng.below(20) == 0 { 1 << rng.below(17) } else { 3 }))
  }))
}

test "zeros take a bit for each group" {
  expect expect_round_trip(List.filled(8 * group_size, u16(0))) == 3
}

test "numbers take little more than their entropy" {
  var rng = random.new(1)
  expect expect_round_trip(List.filled_by(800, _ => u16(rng.below(1024)))) < 1_070
}

test "any codes come back at any level, by the row or one at a time" (
  level: Level,
  drawn: [(u32, u8, u8); group_size],
  count: Count,
) {
  var codes = [u32(0); group_size], exponents = [u32(0); group_size]
  for k, (code, shift, exponent) in drawn {
    exponents[k] = exponent
    if k < count and level > 0 { codes[k] = code >> (shift % 32) }
  }

  var writer = Writer(), stream = List<u8>()
  for _ in 0..2 { writer.add(level, codes, exponents, count) }
  writer.finish(edit stream)

  var input = cursor.new(stream), row = [u32(0); group_size]
  var reader = Reader(edit input)
  reader.next(exponents, count, edit row)
  expect row[..count] == codes[..count]
  reader.open()
  var group = reader.group()
  for k in 0..count { expect group.next(k, exponents[k]) == codes[k] }
  reader.close(group.position())
  expect reader.finish() succeeds
}

test "any bytes are read or refused" (quotients: List<u8>, rest: List<u8>, count: u8) {
  var stream = List<u8>()
  cursor.put_length_prefixed(edit stream, quotients)
  cursor.put_length_prefixed(edit stream, rest)
  var input = cursor.new(stream)
  numbers = read_numbers(edit input, count) catch _ { return }
  expect numbers.size == count
}
