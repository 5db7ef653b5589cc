import ./records { Triangle }
import ./samples { OddTriangle, crown, records_of, tangle }

// Compares every corner with every other, with no hashing.
fn expect_welded(triangles: [Triangle]) {
  corners = triangles.flat_map(triangle => triangle.corners.list())
  mesh = weld(records_of(triangles))
  expect mesh.vertices.map(vertex => mesh.points[vertex]) == corners
  for i in 0..corners.size {
    for j in 0..i {
      expect (mesh.vertices[i] == mesh.vertices[j]) == (corners[i] == corners[j])
    }
  }
}

test "corners are shared exactly when their bits match" (odd: List<OddTriangle>) {
  expect_welded(tangle(odd))
}

test "corners that are all different stay apart" (triangles: List<Triangle>) {
  expect_welded(triangles)
}

test "0 and -0 are two vertices, and a NaN is one" {
  odd = OddTriangle { normal: :zero, corners: [:zero, :negative_zero, :nan], tag: 0 }
  expect weld(records_of(tangle([odd, odd]))).vertices == [0, 1, 2, 0, 1, 2]
}

test "a crown's vertices are all found" {
  expect weld(records_of(crown(10))).points.size == 10 * 20 + 1
}

test "paired edges run opposite ways between the same vertices" (odd: List<OddTriangle>) {
  mesh = weld(records_of(tangle(odd)))
  across = mesh.pair_edges()
  for edge, other in across {
    if other == absent { continue }
    expect across[other] == edge
    expect mesh.vertices[edge] == mesh.vertices[next(other)]
    expect mesh.vertices[next(u32(edge))] == mesh.vertices[other]
  }
}

test "only the rim of a crown is left unpaired" {
  expect weld(records_of(crown(10))).pair_edges().count(other => other == absent) == 20
}
