import ../mesh
import ../records { Triangle }
import ../samples { OddTriangle, battered, crown, records_of, shuffled, tangle }

// Returns how many steps don't share an edge with the step before.
fn expect_same_triangles(sample: [Triangle]) -> Int {
  welded = mesh.weld(records_of(sample))
  triangles = welded.vertices.chunks(3).map(v => [u16(v[0] + 1), u16(v[1] + 1), u16(v[2] + 1)])
  var spiral = Spiral(), unused = u16(1)
  for _ in 0..2 { spiral.grow(triangles, u16(welded.points.size + 1)) }
  expect spiral.steps.map(step => Int(step.source)).sorted() == List.filled_by(sample.size, t => t)
  for step in spiral.steps {
    expect step.unused == unused
    for k, vertex in step.corners {
      expect spiral.sources[vertex] == triangles[step.source][(step.place + k) % 3]
      expect 1 <= vertex <= unused
      unused = max(unused, vertex + 1)
    }
  }

  List.filled_by(max(sample.size - 1, 0), i => i).count(i => {
    spiral.steps[i].corners.count(vertex => spiral.steps[i + 1].corners.has(vertex)) < 2
  })
}

test "every triangle of a tangle is added once" (odd: List<OddTriangle>) {
  _ = expect_same_triangles(tangle(odd))
}

test "so is every triangle of a crown with holes and faults" (seed: u64) {
  _ = expect_same_triangles(shuffled(battered(crown(6), seed)))
}

test "a shuffled crown comes out in strips" {
  triangles = shuffled(crown(30))
  expect expect_same_triangles(triangles) < triangles.size / 10
}
