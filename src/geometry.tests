import ./mesh { weld }
import ./records { Triangle }
import ./samples { OddTriangle, battered, crown, records_of, shuffled, slope, tangle }
import ./topology

// Returns the bits that the stream takes for each vertex.
fn expect_round_trip(triangles: [Triangle]) -> F64 {
  (_, walk) = topology.encode(weld(records_of(triangles)))
  stream = encode(walk.surface, walk.points)
  expect decode(stream, walk.surface) == walk.points
  F64(8 * stream.size) / F64(walk.points.size)
}

test "points with any bits come back" (triangles: List<Triangle>) {
  _ = expect_round_trip(triangles)
}

test "NaNs and infinities come back, even as a parallelogram's corners" (odd: List<OddTriangle>) {
  _ = expect_round_trip(tangle(odd))
}

test "a crown with holes and faults comes back" (seed: u64) {
  _ = expect_round_trip(battered(crown(6), seed))
}

test "vertices that complete their parallelograms cost almost nothing" {
  expect expect_round_trip(slope(1)) < 1.0
}

test "uneven vertices in a plane only pay for two of their three axes" {
  // Each of x and y is off by about 11 bits.
  expect expect_round_trip(slope(1024)) < 28.0
}

test "a crown's vertices cost the same in any order" {
  ordered = expect_round_trip(crown(30))
  expect ordered < 58.0
  expect (expect_round_trip(shuffled(crown(30))) - ordered).abs() < 1.0
}
