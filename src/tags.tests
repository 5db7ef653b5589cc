import ./records { Triangle }
import ./samples { records_of }

// Returns the size of the stream.
fn expect_round_trip(tags: [u16]) -> Size {
  stream =
    encode(records_of(tags.map(tag => Triangle { normal: [0; 3], corners: [[0; 3]; 3], tag })))
  var reader = Reader(stream)
  for tag in tags { expect reader.next() == tag }
  expect reader.finish() succeeds
  stream.size
}

test "any tags come back" (tags: List<u16>) { _ = expect_round_trip(tags) }

test "a tag that seldom changes costs almost nothing" {
  expect expect_round_trip(List.filled(1_000, u16(0x7fff)) + List.filled(1_000, u16(31))) < 20
}
