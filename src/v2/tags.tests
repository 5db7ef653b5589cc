import random
import ../records { Triangle }
import ../samples { records_of }

// Returns the size of the stream.
fn expect_round_trip(tags: [u16]) -> Size {
  original = records_of(tags.map(tag => Triangle { normal: [0; 3], corners: [[0; 3]; 3], tag }))
  stream = encode(original)
  var restored = List.filled(original.size, u8(0))
  restore(stream, edit restored)
  expect restored == original
  stream.size
}

test "any tags come back" (first: u16, others: List<u16>) {
  for part in ([first] + others).chunks(symbols.max_count) { _ = expect_round_trip(part) }
}

test "a tag that seldom changes costs almost nothing" {
  expect expect_round_trip(List.filled(1_000, u16(0x7fff))) == 2
  expect expect_round_trip(List.filled(1_000, u16(0x7fff)) + List.filled(1_000, u16(31))) < 25
}

test "a few colors cost a few bits each, in any order" {
  var rng = random.new(1)
  expect expect_round_trip(List.filled_by(1_000, _ => u16(0x0421 * rng.below(4)))) < 700
}
