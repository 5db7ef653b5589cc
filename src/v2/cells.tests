import ../records { Bits, Triangle, corners_start, record_size }
import ../samples { OddTriangle, battered, crown, records_of, shuffled, tangle }

fn point_at(points: [u8], vertex: u16) -> Bits {
  at = Int(vertex) * point_size
  [points.load_le32(at), points.load_le32(at + 4), points.load_le32(at + 8)]
}

fn corners_of(triangles: [Triangle]) -> List<u8> {
  records_of(triangles)
    .chunks(record_size)
    .list()
    .flat_map(record => copy record[corners_start..][..corners_size])
}

// Returns the bits that the cell takes for each triangle.
fn expect_round_trip(triangles: [Triangle]) -> F64 {
  var packer = Packer(), decoder = shapes.Decoder()
  corners = corners_of(triangles)
  bytes = packer.pack(corners.chunks(50 * corners_size).list())
  decoded = parse(bytes).decode(edit decoder)
  expect decoded.triangles.size == triangles.size
  for t, triangle in triangles {
    expect decoded.triangles[t].map(vertex => point_at(decoded.points, vertex)) == triangle.corners
  }

  F64(8 * bytes.size) / F64(triangles.size)
}

test "a tangle comes back in its order, each triangle with its own first corner" (
  odd: List<OddTriangle>,
) {
  _ = expect_round_trip(tangle(odd.first_items(80)))
}

test "so does a crown with holes and faults" (seed: u64) {
  _ = expect_round_trip(shuffled(battered(crown(6), seed)))
}

test "a shuffled crown of several runs takes little more than its order and its positions" {
  // Those are about 13 bits and 27, and the patterns take 3.
  expect expect_round_trip(shuffled(crown(40))) < 44.0
}

test "triangles that share nothing are left to version 1" {
  var packer = Packer()
  triangles = List.filled_by(200, i => Triangle {
    normal: [0; 3],
    corners: [[u32(i), 0, 0], [u32(i), 1, 0], [u32(i), 0, 1]],
    tag: 0,
  })

  expect packer.pack([corners_of(triangles)]) fails Misfit {}
}
