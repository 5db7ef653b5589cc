import ../records { Triangle }
import ../samples { OddTriangle, battered, crown, records_of, shuffled, tangle }
import ./vertices { Welder }

// Returns the bits that the streams take for each triangle.
fn expect_round_trip(triangles: [Triangle], size: RunCount = run_size) -> F64 {
  var welder = Welder(), run = Run {}, decoded = Run {}, total = 0
  for part in triangles.chunks(size) {
    welder.weld_run(records_of(part), edit run)
    (stream, _) = encode(run)
    decode(stream, run.count, run.first_new(), edit decoded)
    expect decoded.count == run.count
    expect decoded.unused[..margin + run.count + 1] == run.unused[..margin + run.count + 1]
    for place, lane in run.corners {
      expect decoded.corners[place][..margin + run.count + 1] == lane[..margin + run.count + 1]
    }

    total += stream.size
  }

  F64(8 * total) / F64(triangles.size)
}

test "a tangle comes back" (odd: List<OddTriangle>) { _ = expect_round_trip(tangle(odd), 7) }

test "a crown with holes and faults comes back, shuffled or not" (seed: u64) {
  triangles = battered(crown(6), seed)
  _ = expect_round_trip(triangles, 100)
  _ = expect_round_trip(shuffled(triangles))
}

test "strips are cheap, in either direction" {
  expect expect_round_trip(crown(40)) < 2.5
  expect expect_round_trip(crown(40).reversed()) < 2.5
}

test "a vertex below the first, or beyond the last, is refused" {
  var welder = Welder(), run = Run {}
  welder.weld_run(records_of(crown(3)), edit run)
  (stream, _) = encode(run)
  expect decode(stream, run.count, each(0, 65_530), edit run) fails Damage.malformed
}
