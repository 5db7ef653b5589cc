import ../records { Triangle }
import ../samples { OddTriangle, battered, crown, records_of, shuffled, tangle }
import ./vertices { Welder }

// Returns the bits that the positions take for each vertex.
fn expect_round_trip(triangles: [Triangle], size: RunCount = vertices.run_size) -> F64 {
  var welder = Welder(), run = Run {}, offers = Offers(), decoder = Decoder(), total = 0
  for part in triangles.chunks(size) {
    original = records_of(part)
    welder.weld_run(original, edit run)
    var stream = List<u8>()
    _ = encode(run, welder.points, edit offers, edit stream)
    var input = cursor.new(stream)
    coded = parse(edit input)
    decoder.next(coded, part.size)
    var restored = records_of(part.map(triangle => Triangle { ..triangle, corners: [[1; 3]; 3] }))
    decoder.run.store(decoder.points, edit restored)
    expect restored == original
    total += coded.positions.size
  }

  F64(8 * total) / F64(welder.unused - 1)
}

test "points with any bits come back" (triangles: List<Triangle>) {
  _ = expect_round_trip(triangles, 40)
}

test "NaNs and infinities come back, even as a parallelogram's corners" (odd: List<OddTriangle>) {
  _ = expect_round_trip(tangle(odd), 9)
}

test "a crown with holes and faults comes back, shuffled or not" (seed: u64) {
  triangles = battered(crown(6), seed)
  _ = expect_round_trip(triangles, 100)
  _ = expect_round_trip(shuffled(triangles))
}

test "vertices that complete their parallelograms cost almost nothing" {
  // This is for the start of each row, which has no parallelogram, and for the first group.
  expect expect_round_trip(samples.slope(1)) < 10.0
}

test "uneven vertices in a plane only pay for two of their three axes" {
  expect expect_round_trip(samples.slope(1024)) < 31.0
}

test "a crown's vertices cost about what they do in version 1" {
  expect expect_round_trip(crown(30)) < 59.0
}
