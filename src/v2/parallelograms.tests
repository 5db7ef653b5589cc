import ../records { Triangle }
import ../samples { OddTriangle, crown, records_of, tangle }
import ./vertices { Welder }

// Returns how many vertices have no offer.
fn expect_shared_edges(triangles: [Triangle]) -> Int {
  var welder = Welder(), run = Run {}, offers = Offers()
  welder.weld_run(records_of(triangles), edit run)
  unoffered = offers.collect(run)
  corners = List.filled_by(run.count, t => run.corners.map(lane => lane[margin + t]))
  for vertex in 1..run.end_of_new() {
    Parallelogram { start, end, opposite } = offers.at(vertex - 1)
    expect max(start, max(end, opposite)) < vertex
    if start == end { continue }
    for third in [vertex, opposite] {
      expect corners.any(triangle => triangle.sorted() == [start, end, third].sorted())
    }
  }

  unoffered
}

test "a vertex is only predicted from lower ones, across an edge that's really shared" (
  odd: [OddTriangle; 12],
) {
  _ = expect_shared_edges(tangle(odd))
}

test "all but a few of a crown's vertices have an edge, whichever half of a quad comes first" {
  var triangles = crown(10)
  if each(false, true) {
    for i in 0..triangles.size by 2 { triangles.swap(i, i + 1) }
  }

  expect expect_shared_edges(triangles) < 25
}
