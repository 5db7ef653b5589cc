// Codes where a run's new vertices are, as corrections to the parallelograms that they complete.
//
// On a scan, the guess is much further off along the surface than above or below it. So the axis
// that the surface faces most is coded last, as a height, after sliding the guess along the earlier
// triangle's plane to where the other two axes turned out to be.
//
//   for each group of 32 vertices, how far its axes are turned from the last one's, as Rice codes
//   Rice codes for the corrections to the first axis, the second axis and the height
//
// Packed files depend on the order of every operation in the two predictions. A prediction may be a
// NaN, but `bits()` gives the same for every NaN on every machine.
import cursor
import vectors { Vec3, vec3 }
import cpu/simd512
import ../damage { Damage }
import ../floats { exponent }
import ../models { add_difference, difference }
import ./batches { quads_to_rows }
import ./parallelograms { Offers, Parallelogram }
import ./rice { Row, group_size, row_of, row_total }
import ./vertices { points_size, Run, point_size }

inline fn guess(start: F32, end: F32, opposite: F32) -> F32 { start + (end - opposite) }

// The points' axes are in the order that they're coded, and x and y are the new vertex's.
inline fn height(start: Vec3<F32>, end: Vec3<F32>, opposite: Vec3<F32>, x: F32, y: F32) -> F32 {
  (u, v) = (start - opposite, end - opposite)
  (dx, dy) = (x - (start.x + v.x), y - (start.y + v.y))
  area = u.x * v.y - u.y * v.x
  (along_u, along_v) = (dx * v.y - dy * v.x, u.x * dy - u.y * dx)

  // A sliver's plane says little about a point that's far from it.
  is_near = along_u.abs() + along_v.abs() < 4.0 * area.abs()
  (scaled_u, scaled_v) = (along_u * (1.0 / area), along_v * (1.0 / area))
  (weight_u, weight_v) =
    (if is_near { scaled_u } else { 0.0 }, if is_near { scaled_v } else { 0.0 })
  (start.z + v.z) + (weight_u * u.z + weight_v * v.z)
}

// A correction's length depends on its float's exponent. The exponents are taken from nearby
// vertices that come before the group, so that all its corrections can be read before any is
// applied.
inline fn nearby_exponents(points: [u8], offers: Offers, first: Int, first_new: u16) -> Rows {
  last_known = first_new +% u16.wrap(first) -% 1
  var rows = gather(points, k => min(offers.at(first + k).end, last_known))
  for axis in 0..3 {
    for k in 0..group_size { rows[axis][k] = u32(exponent(rows[axis][k])) }
  }

  rows
}

// A row for each axis.
type Rows = [Row; 3]

pub simd fn encode(run: Run, offers: Offers, points: [u8]) -> List<u8> {
  require points.size == points_size

  simd512.enable()
  var writers = [rice.Writer(), rice.Writer(), rice.Writer()], turns = List<u16>(), axis = 0
  new_count = Int(run.end_of_new() - run.first_new())
  for first in 0..new_count by group_size {
    count = min(group_size, new_count - first)
    starts = gather(points, k => offers.at(first + k).start)
    ends = gather(points, k => offers.at(first + k).end)
    opposites = gather(points, k => offers.at(first + k).opposite)
    actual = gather(points, k => run.first_new() +% u16.wrap(first + k))
    exponents = nearby_exponents(points, offers, first, run.first_new())
    x = (facing_axis(starts, ends, opposites) + 1) % 3
    (y, z) = ((x + 1) % 3, (x + 2) % 3)
    turns.push(u16((3 + x - axis) % 3))
    axis = x

    for turn, along in [x, y] {
      predicted = row_of(k => {
        guess(float(starts[along][k]), float(ends[along][k]), float(opposites[along][k])).bits()
      })

      write(edit writers[turn], actual[along], predicted, exponents[along], count)
    }

    heights = row_of(k => {
      (start, end) = (point(starts, x, y, z, k), point(ends, x, y, z, k))
      height(start, end, point(opposites, x, y, z, k), float(actual[x][k]), float(actual[y][k]))
        .bits()
    })

    write(edit writers[2], actual[z], heights, exponents[z], count)
  }

  var stream = List<u8>()
  rice.write_numbers(turns, edit stream)
  for writer in writers { writer.finish(edit stream) }
  stream
}

inline fn write(
  edit writer: rice.Writer,
  actual: Row,
  predicted: Row,
  exponents: Row,
  count: rice.Count,
) {
  codes = row_of(k => if u32(k) < u32(count) { difference(actual[k], predicted[k]) } else { 0 })
  writer.add_corrections(codes, actual, predicted, exponents, count)
}

inline fn gather(points: [u8], vertex: fn(Int) -> u16) -> Rows {
  var rows = [[u32(0); group_size]; 3]
  for first in 0..group_size by 16 {
    part =
      quads_to_rows((k, axis) => points.load_le32(Int(vertex(first + k)) * point_size + 4 * axis))
    for axis in 0..3 {
      for k in 0..16 { rows[axis][first + k] = part[axis][k] }
    }
  }

  rows
}

// Returns the axis that a group's earlier triangles face most, by area.
inline fn facing_axis(starts: Rows, ends: Rows, opposites: Rows) -> Int {
  var areas = [[F32(0); group_size]; 3]
  for k in 0..group_size {
    opposite = point(opposites, 0, 1, 2, k)
    n = (point(starts, 0, 1, 2, k) - opposite).cross(point(ends, 0, 1, 2, k) - opposite)
    (areas[0][k], areas[1][k], areas[2][k]) = (n.x.abs(), n.y.abs(), n.z.abs())
  }

  (x, y, z) = (row_total(areas[0]), row_total(areas[1]), row_total(areas[2]))
  if x > y and x > z { 0 } else if y > z { 1 } else { 2 }
}

inline fn float(bits: u32) -> F32 { F32.from_bits(bits) }

inline fn point(rows: Rows, x: Int, y: Int, z: Int, k: Int) -> Vec3<F32> {
  vec3(float(rows[x][k]), float(rows[y][k]), float(rows[z][k]))
}

// Adds the run's new vertices to `points`.
pub simd fn decode(stream: [u8], run: Run, offers: Offers, edit points: [u8]) {
  require points.size == points_size

  simd512.enable()
  var input = cursor.new(stream), axis = 0, codes: Rows = [[0; group_size]; 3]
  new_count = Int(run.end_of_new() - run.first_new())
  turns = rice.read_numbers(edit input, new_count.ceil_div(group_size))
  var readers = [rice.Reader(edit input), rice.Reader(edit input), rice.Reader(edit input)]
  if not input.is_at_end() { fail Damage.malformed }

  for number, turn in turns {
    if turn > 2 { fail Damage.malformed }
    axis = (axis + turn) % 3
    first = number * group_size
    count = min(group_size, new_count - first)
    exponents = nearby_exponents(points, offers, first, run.first_new())
    for i in 0..3 {
      readers[i].next(exponents[(axis + i) % 3], count, edit codes[i])
    }

    place(codes, axis, offers.span(first, count), run.first_new() + u16(first), edit points)
  }

  for reader in readers { reader.finish() }
}

// Each vertex is predicted from the one before, so a group's are placed one at a time.
simd fn place(codes: Rows, axis: Int, offers: [u64], first_vertex: u16, edit points: [u8]) {
  require 0 <= axis < 3, offers.size <= group_size, points.size == points_size

  var changes = [[u32(0); group_size]; 3]
  for i in 0..3 {
    for k in 0..group_size { changes[i][k] = add_difference(0, codes[i][k]) }
  }

  (x_at, y_at, z_at) = (4 * axis, 4 * ((axis + 1) % 3), 4 * ((axis + 2) % 3))
  for k, offer in offers {
    Parallelogram { start, end, opposite } = parallelograms.unpack(offer)
    a = load(points, start, x_at, y_at, z_at)
    b = load(points, end, x_at, y_at, z_at)
    c = load(points, opposite, x_at, y_at, z_at)
    x = guess(a.x, b.x, c.x).bits() +% changes[0][k]
    y = guess(a.y, b.y, c.y).bits() +% changes[1][k]
    z = height(a, b, c, float(x), float(y)).bits() +% changes[2][k]
    at = Int(first_vertex +% u16.wrap(k)) * point_size
    points.store_le32(at + x_at, x)
    points.store_le32(at + y_at, y)
    points.store_le32(at + z_at, z)
  }
}

inline fn load(points: [u8], vertex: u16, x_at: Int, y_at: Int, z_at: Int) -> Vec3<F32> {
  at = Int(vertex) * point_size
  vec3(
    float(points.load_le32(at + x_at)),
    float(points.load_le32(at + y_at)),
    float(points.load_le32(at + z_at)),
  )
}
