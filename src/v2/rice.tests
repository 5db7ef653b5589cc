import random
import ../floats

// Returns the size of the stream.
fn expect_round_trip(numbers: [u16]) -> Size {
  var stream = List<u8>()
  write_numbers(numbers, edit stream)
  var input = cursor.new(stream)
  expect read_numbers(edit input, numbers.size) == numbers
  expect input.is_at_end()
  stream.size
}

test "any numbers come back" (numbers: List<u16>) { _ = expect_round_trip(numbers) }

test "small numbers come back, with a few large ones among them" (seed: u64, count: u8) {
  var rng = random.new(seed)
  _ = expect_round_trip(List.filled_by(count, _ => {
    u16(rng.below(if rng.below(20) == 0 { 1 << rng.below(17) } else { 3 }))
  }))
}

test "zeros take a bit for each group" {
  expect expect_round_trip(List.filled(8 * group_size, u16(0))) == 3
}

test "numbers take little more than their entropy" {
  var rng = random.new(1)
  expect expect_round_trip(List.filled_by(800, _ => u16(rng.below(1024)))) < 1_070
}

test "any codes come back at any level, by the row or one at a time" (
  level: Level,
  drawn: [(u32, u8, u8); group_size],
  count: Count,
) {
  var codes = [u32(0); group_size], exponents = [u32(0); group_size]
  for k, (code, shift, exponent) in drawn {
    exponents[k] = exponent
    if k < count and level > 0 { codes[k] = code >> (shift % 32) }
  }

  var writer = Writer(), stream = List<u8>()
  for _ in 0..2 { writer.add(level, codes, exponents, count) }
  writer.finish(edit stream)

  var input = cursor.new(stream), row = [u32(0); group_size]
  var reader = Reader(edit input)
  reader.next(exponents, count, edit row)
  expect row[..count] == codes[..count]
  reader.open()
  var group = reader.group()
  for k in 0..count { expect group.next(k, exponents[k]) == codes[k] }
  reader.close(group.position())
  expect reader.finish() succeeds
}

test "any bytes are read or refused" (quotients: List<u8>, rest: List<u8>, count: u8) {
  var stream = List<u8>()
  cursor.put_length_prefixed(edit stream, quotients)
  cursor.put_length_prefixed(edit stream, rest)
  var input = cursor.new(stream)
  numbers = read_numbers(edit input, count) catch _ { return }
  expect numbers.size == count
}

fn size_of(writer: Writer) -> Size {
  var stream = List<u8>()
  writer.finish(edit stream)
  stream.size
}

// Tries every level. A group may take 3 more bits for each number, and a few bytes more for its
// level, for its streams' sizes and for their last bytes.
fn expect_near_the_least(size: Size, codes: Row, exponents: Row, count: Count) {
  for level in 1..512 {
    var writer = Writer()
    writer.add(u32(level), codes, exponents, count)
    expect size <= size_of(writer) + 3 * group_size / 8 + 5
  }
}

// Floats whose exponents lie in a drawn range, which may include 0 and the NaNs.
fn any_floats(edit rng: random.Rng) -> Row {
  (lowest, spread) = (rng.below(256), 1 << rng.below(9))
  row_of(
    _ => (u32.wrap(rng.next()) & 0x807f_ffff) | (u32((lowest + rng.below(spread)) % 256) << 23)
  )
}

test "corrections take nearly the fewest bits that they could, however many are wild" (
  seed: u64,
  wild: List<(u8, u32)>,
  count: Count,
) {
  var rng = random.new(seed)
  predicted = if rng.chance(0.2) { row_of(_ => 0) } else { any_floats(edit rng) }
  reach = 1 << rng.below(24)
  var actual = row_of(k => floats.corrected(predicted[k], u32(rng.below(reach))))
  for (k, bits) in wild { actual[Int(k) % group_size] = bits }
  codes = row_of(k => if k < count { floats.correction(actual[k], predicted[k]) } else { 0 })
  exponents = row_of(k => u32(exponent(predicted[k])))
  var writer = Writer()
  writer.add_corrections(codes, actual, predicted, exponents, count)
  expect_near_the_least(size_of(writer), codes, exponents, count)
}

test "so do plain numbers" (seed: u64, wild: List<(u8, u16)>) {
  var rng = random.new(seed), stream = List<u8>()
  reach = 1 << rng.below(17)
  var numbers = List.filled_by(group_size, _ => u16(rng.below(reach)))
  for (k, number) in wild { numbers[Int(k) % group_size] = number }
  write_numbers(numbers, edit stream)
  expect_near_the_least(stream.size, row_of(k => numbers[k]), plain_exponents, group_size)
}
