import ../mesh
import ../records { Triangle }
import ../samples { OddTriangle, crown, records_of, tangle }

// Compares the vertices with the plain welder's, in runs of this size.
fn expect_as_plain(triangles: [Triangle], size: Int) {
  var welder = Welder(), run = Run {}, vertices = List<u32>()
  for part in triangles.chunks(size) {
    original = records_of(part)
    welder.weld_run(original, edit run)
    for t in 0..run.count {
      expect run.unused[margin + t] == (vertices.max().map(last => last + 2) else 1)
      for lane in run.corners { vertices.push(lane[margin + t] - 1) }
    }

    var restored = records_of(part.map(triangle => Triangle { ..triangle, corners: [[1; 3]; 3] }))
    run.store(welder.points, edit restored)
    expect restored == original
  }

  expect vertices == mesh.weld(records_of(triangles)).vertices
}

test "corners are shared exactly when their bits match" (odd: List<OddTriangle>) {
  expect_as_plain(tangle(odd), 3)
}

test "corners that are all different stay apart" (triangles: List<Triangle>) {
  expect_as_plain(triangles, 50)
}

test "a crown's vertices are all found, across runs" { expect_as_plain(crown(10), 100) }

test "a welder that's reset has forgotten its vertices" {
  var welder = Welder(), run = Run {}
  for _ in 0..2 {
    welder.weld_run(records_of(crown(3)), edit run)
    expect run.first_new() == 1 and run.end_of_new() == 20
    welder.reset()
  }
}
