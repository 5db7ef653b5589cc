import ./mesh { weld }
import ./records { Triangle }
import ./samples { OddTriangle, battered, crown, records_of, shuffled, tangle }

// Returns the size of the stream.
fn expect_round_trip(triangles: [Triangle]) -> Size {
  (stream, walk) = encode(weld(records_of(triangles)))
  decoded = decode(stream, triangles.size)
  expect decoded == walk.surface
  for index, first in walk.firsts {
    corners = [first, next(first), previous(first)]
    expect corners.map(corner => walk.points[decoded.vertices[corner]]) == triangles[index].corners
  }

  for edge, other in decoded.across { expect other == absent or decoded.across[other] == edge }
  stream.size
}

test "a tangle of triangles is grown again" (odd: List<OddTriangle>) {
  _ = expect_round_trip(tangle(odd))
}

test "a crown with holes and faults is grown again" (seed: u64) {
  _ = expect_round_trip(battered(crown(6), seed))
}

test "a crown takes about two bits a triangle, in any order" {
  triangles = crown(30)
  expect 8 * expect_round_trip(triangles) < 5 * triangles.size / 2
  expect 8 * expect_round_trip(shuffled(triangles)) < 5 * triangles.size / 2
}

test "a vertex that doesn't exist yet is refused" {
  var encoder = Encoder(), model = Model {}
  encoder.bit(edit model.seed_is_new, false)
  model.write_vertex(edit encoder, 0)
  expect decode(encoder.finish(), 1) fails :malformed
}
