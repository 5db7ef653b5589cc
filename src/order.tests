import ./mesh { weld }
import ./records { Triangle }
import ./samples { OddTriangle, battered, crown, records_of, shuffled, tangle }
import ./topology

// Returns the bits that the stream takes for each triangle.
fn expect_round_trip(triangles: [Triangle]) -> F64 {
  (_, walk) = topology.encode(weld(records_of(triangles)))
  stream = encode(walk.surface.across, walk.firsts)
  expect decode(stream, walk.surface.across) == walk.firsts
  F64(8 * stream.size) / F64(triangles.size)
}

test "a tangle keeps its order and its first corners" (odd: List<OddTriangle>) {
  _ = expect_round_trip(tangle(odd))
}

test "a crown with holes and faults keeps its order, shuffled or not" (seed: u64) {
  triangles = battered(crown(6), seed)
  _ = expect_round_trip(triangles)
  _ = expect_round_trip(shuffled(triangles))
}

test "an order that follows the surface is cheap" {
  expect expect_round_trip(crown(30)) < 1.5
  expect expect_round_trip(crown(30).reversed()) < 1.5
}

test "so is one whose neighbors are a steady distance back" {
  // Every other triangle of a ring comes first, and then those between them.
  triangles = crown(30).chunks(120).list().flat_map(ring => {
    List.filled_by(ring.size, i => ring[2 * i % ring.size + 2 * i / ring.size])
  })

  expect expect_round_trip(triangles) < 6.0
}

test "a random order costs little more than it must" {
  // There are 3,540! orders and 3 corners to start at, which is 11.93 bits a triangle. On so
  // small a mesh, learning the odds and routes that turn up by chance add about 5%.
  expect expect_round_trip(shuffled(crown(30))) < 12.6
}

test "a neighbor before the start of the file, or across a bare edge, is refused" {
  bare = List.filled(6, absent)
  var encoder = Encoder(), model = Model {}, lineup = Lineup(bare)
  if each(false, true) {
    write_lead(edit encoder, edit model, lineup, next_in_line)
    model.entry_code().write(edit encoder, 0)
    lineup.place(0)
  }

  write_lead(edit encoder, edit model, lineup, 1)
  model.exit_code(0).write(edit encoder, 0)
  expect decode(encoder.finish(), bare) fails :malformed
}
