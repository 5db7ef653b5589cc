// Codes where a run's new vertices are, as corrections to the parallelograms that they complete.
//
// On a scan, the guess is much further off along the surface than above or below it. So the axis
// that the surface faces most is coded last, as a height, after sliding the guess along the earlier
// triangle's plane to where the other two axes turned out to be.
//
//   for each group of 32 vertices, how far its axes are turned from the last one's, as Rice codes
//   Rice codes for the corrections to the first axis, the second axis and the height
//
// Packed files depend on the order of every operation in the two predictions. A prediction may be a
// NaN, but `bits()` gives the same for every NaN on every machine.
import cursor
import vectors { Axis, Vec3, vec3 }
import cpu/simd512
import ../damage { Damage }
import ../floats { exponent }
import ../models { add_difference, difference }
import ../records { Bits, to_floats }
import ./batches { quads_to_rows }
import ./parallelograms { Offers, Parallelogram, unpack }
import ./rice { Row, group_size, row_of, row_total }
import ./vertices { Points, Run, max_vertices, point_size, points_size }

inline fn guess(start: F32, end: F32, opposite: F32) -> F32 { start + (end - opposite) }

// The points' axes are in the order that they're coded, and x and y are the new vertex's.
inline fn height(start: Vec3<F32>, end: Vec3<F32>, opposite: Vec3<F32>, x: F32, y: F32) -> F32 {
  (u, v) = (start - opposite, end - opposite)
  (dx, dy) = (x - (start.x + v.x), y - (start.y + v.y))
  area = u.x * v.y - u.y * v.x
  (along_u, along_v) = (dx * v.y - dy * v.x, u.x * dy - u.y * dx)

  // A sliver's plane says little about a point that's far from it.
  is_near = along_u.abs() + along_v.abs() < 4.0 * area.abs()
  (scaled_u, scaled_v) = (along_u * (1.0 / area), along_v * (1.0 / area))
  (weight_u, weight_v) =
    (if is_near { scaled_u } else { 0.0 }, if is_near { scaled_v } else { 0.0 })
  (start.z + v.z) + (weight_u * u.z + weight_v * v.z)
}

// A point's coordinate, by its turn among the three when the one along `axis` is coded first.
spec fn coordinate(points: [u8], vertex: Int, axis: Int, turn: Int) -> u32 {
  require points.size == points_size, 0 <= vertex < max_vertices, 0 <= axis < 3, 0 <= turn < 3

  points.load_le32(vertex * point_size + 4 * ((axis + turn) % 3))
}

spec fn turned(points: [u8], vertex: Int, axis: Int) -> Bits {
  require points.size == points_size, 0 <= vertex < max_vertices, 0 <= axis < 3

  [
    coordinate(points, vertex, axis, 0),
    coordinate(points, vertex, axis, 1),
    coordinate(points, vertex, axis, 2),
  ]
}

// The point that the decoder makes of a parallelogram's corners and three corrections.
spec fn restored(start: Bits, end: Bits, opposite: Bits, codes: Bits) -> Bits {
  (a, b, c) = (to_floats(start), to_floats(end), to_floats(opposite))
  x = add_difference(guess(a.x, b.x, c.x).bits(), codes[0])
  y = add_difference(guess(a.y, b.y, c.y).bits(), codes[1])
  [x, y, add_difference(height(a, b, c, float(x), float(y)).bits(), codes[2])]
}

// Whether the codes restore this vertex from the corners of the offered parallelogram.
spec fn restores(codes: Bits, offer: u64, points: [u8], vertex: Int, axis: Int) -> Bool {
  require points.size == points_size, 0 <= vertex < max_vertices, 0 <= axis < 3

  Parallelogram { start, end, opposite } = unpack(offer)
  turned(points, vertex, axis) == restored(
    turned(points, start, axis),
    turned(points, end, axis),
    turned(points, opposite, axis),
    codes,
  )
}

// A correction's length depends on its float's exponent. The exponents are taken from nearby
// vertices that come before the group, so that all its corrections can be read before any is
// applied.
inline fn nearby_exponents(points: [u8], offers: Offers, first: Int, first_new: u16) -> Rows {
  last_known = first_new +% u16.wrap(first) -% 1
  var rows = gather(points, k => min(offers.at(first + k).end, last_known))
  for axis in 0..3 {
    for k in 0..group_size { rows[axis][k] = u32(exponent(rows[axis][k])) }
  }

  rows
}

// A row for each axis.
type Rows = [Row; 3]

pub simd fn encode(run: Run, offers: Offers, points: [u8]) -> List<u8> {
  require points.size == points_size

  simd512.enable()
  var writers = [rice.Writer(), rice.Writer(), rice.Writer()], turns = List<u16>(), axis = 0
  new_count = Int(run.end_of_new() - run.first_new())
  for first in 0..new_count by group_size {
    count = min(group_size, new_count - first)
    exponents = nearby_exponents(points, offers, first, run.first_new())
    group =
      correct(points, offers.span(first, group_size), run.first_new() +% u16.wrap(first), count)
    turns.push(u16((3 + group.axis - axis) % 3))
    axis = group.axis
    for turn in 0..3 {
      along = (axis + turn) % 3
      writers[turn].add_corrections(
        group.codes[turn],
        group.actual[along],
        group.predicted[turn],
        exponents[along],
        count,
      )
    }
  }

  var stream = List<u8>()
  rice.write_numbers(turns, edit stream)
  for writer in writers { writer.finish(edit stream) }
  stream
}

// The coordinates along `axis` are coded first. `predicted` and `codes` are in that order.
data Group { axis: Axis, actual: Rows, predicted: Rows, codes: Rows }

// Works out the corrections to `count` vertices, from `first_vertex` on.
inline fn correct(points: [u8], offers: [u64], first_vertex: u16, count: rice.Count) -> Group {
  require points.size == points_size, offers.size == group_size

  // Every coordinate survives, whatever its bits and those of its parallelogram.
  claim every k in 0..count {
    restores(lane(result.codes, k, 0), offers[k], points, first_vertex +% u16(k), result.axis)
  }

  starts = gather(points, k => unpack(offers[k]).start)
  ends = gather(points, k => unpack(offers[k]).end)
  opposites = gather(points, k => unpack(offers[k]).opposite)
  actual = gather(points, k => first_vertex +% u16.wrap(k))
  prove every k in 0..group_size {
    Parallelogram { start, end, opposite } = unpack(offers[k])
    is_gathered(starts, k, points, start)
      and is_gathered(ends, k, points, end)
      and is_gathered(opposites, k, points, opposite)
      and is_gathered(actual, k, points, first_vertex +% u16(k))
  }

  axis = (facing_axis(starts, ends, opposites) + 1) % 3
  predicted = predict(starts, ends, opposites, actual, axis)
  codes = [
    differences(actual[axis], predicted[0], count),
    differences(actual[(axis + 1) % 3], predicted[1], count),
    differences(actual[(axis + 2) % 3], predicted[2], count),
  ]

  prove every k in 0..count {
    restored(
      lane(starts, k, axis),
      lane(ends, k, axis),
      lane(opposites, k, axis),
      lane(codes, k, 0),
    ) == lane(actual, k, axis)
  }

  Group { axis, actual, predicted, codes }
}

inline fn predict(starts: Rows, ends: Rows, opposites: Rows, actual: Rows, x: Axis) -> Rows {
  claim every k in 0..group_size {
    (a, b, c) =
      (to_floats(lane(starts, k, x)), to_floats(lane(ends, k, x)), to_floats(lane(opposites, k, x)))
    known = to_floats(lane(actual, k, x))
    result[0][k] == guess(a.x, b.x, c.x).bits()
      and result[1][k] == guess(a.y, b.y, c.y).bits()
      and result[2][k] == height(a, b, c, known.x, known.y).bits()
  }

  (y, z) = ((x + 1) % 3, (x + 2) % 3)
  var rows = [[u32(0); group_size]; 3]
  rows[0] =
    row_of(k => guess(float(starts[x][k]), float(ends[x][k]), float(opposites[x][k])).bits())
  rows[1] =
    row_of(k => guess(float(starts[y][k]), float(ends[y][k]), float(opposites[y][k])).bits())
  for k in 0..group_size {
    (start, end) = (point(starts, x, y, z, k), point(ends, x, y, z, k))
    rows[2][k] = height(
      start,
      end,
      point(opposites, x, y, z, k),
      float(actual[x][k]),
      float(actual[y][k]),
    ).bits()
  }

  rows
}

spec fn is_gathered(rows: Rows, k: Int, points: [u8], vertex: u16) -> Bool {
  require 0 <= k < group_size, points.size == points_size

  every axis in 0..3 {
    rows[axis][k] == points.load_le32(vertex * point_size + 4 * axis)
  }
}

// Item k of each row, starting with the row for `axis`.
spec fn lane(rows: Rows, k: Int, axis: Int) -> Bits {
  require 0 <= k < group_size, 0 <= axis < 3

  [rows[axis][k], rows[(axis + 1) % 3][k], rows[(axis + 2) % 3][k]]
}

inline fn differences(actual: Row, predicted: Row, count: rice.Count) -> Row {
  claim every k in 0..count { add_difference(predicted[k], result[k]) == actual[k] }

  row_of(k => if u32(k) < u32(count) { difference(actual[k], predicted[k]) } else { 0 })
}

inline fn gather(points: [u8], vertex: fn(Int) -> u16) -> Rows {
  var rows = [[u32(0); group_size]; 3]
  for first in 0..group_size by 16 {
    part =
      quads_to_rows((k, axis) => points.load_le32(Int(vertex(first + k)) * point_size + 4 * axis))
    for axis in 0..3 {
      for k in 0..16 { rows[axis][first + k] = part[axis][k] }
    }
  }

  rows
}

// Returns the axis that a group's earlier triangles face most, by area.
inline fn facing_axis(starts: Rows, ends: Rows, opposites: Rows) -> Axis {
  var areas = [[F32(0); group_size]; 3]
  for k in 0..group_size {
    opposite = point(opposites, 0, 1, 2, k)
    n = (point(starts, 0, 1, 2, k) - opposite).cross(point(ends, 0, 1, 2, k) - opposite)
    (areas[0][k], areas[1][k], areas[2][k]) = (n.x.abs(), n.y.abs(), n.z.abs())
  }

  (x, y, z) = (row_total(areas[0]), row_total(areas[1]), row_total(areas[2]))
  if x > y and x > z { 0 } else if y > z { 1 } else { 2 }
}

inline fn float(bits: u32) -> F32 { F32.from_bits(bits) }

inline fn point(rows: Rows, x: Int, y: Int, z: Int, k: Int) -> Vec3<F32> {
  vec3(float(rows[x][k]), float(rows[y][k]), float(rows[z][k]))
}

// Adds the run's new vertices to `points`.
pub simd fn decode(stream: [u8], run: Run, offers: Offers, edit points: [u8]) {
  require points.size == points_size

  simd512.enable()
  var input = cursor.new(stream), axis = 0, codes: Rows = [[0; group_size]; 3]
  new_count = Int(run.end_of_new() - run.first_new())
  turns = rice.read_numbers(edit input, new_count.ceil_div(group_size))
  var readers = [rice.Reader(edit input), rice.Reader(edit input), rice.Reader(edit input)]
  if not input.is_at_end() { fail Damage.malformed }

  for number, turn in turns {
    if turn > 2 { fail Damage.malformed }
    axis = (axis + turn) % 3
    first = number * group_size
    count = min(group_size, new_count - first)
    exponents = nearby_exponents(points, offers, first, run.first_new())
    for i in 0..3 {
      readers[i].next(exponents[(axis + i) % 3], count, edit codes[i])
    }

    place(codes, axis, offers.span(first, count), run.first_new() + u16(first), edit points)
  }

  for reader in readers { reader.finish() }
}

// Whether these are a group's corrections, with each parallelogram made of earlier vertices.
spec fn are_corrections(
  codes: Rows,
  axis: Int,
  offers: [u64],
  first_vertex: Int,
  points: [u8],
) -> Bool {
  require 0 <= axis < 3, offers.size <= group_size, points.size == points_size, first_vertex >= 0

  first_vertex + offers.size <= max_vertices and every k, offer in offers {
    unpack(offer).is_before(first_vertex + k)
      and restores(lane(codes, k, 0), offer, points, first_vertex + k, axis)
  }
}

// Whether the first `count` points have the same bits.
spec fn agree(points: [u8], others: [u8], count: Int, axis: Int) -> Bool {
  require points.size == points_size,
    others.size == points_size,
    count <= max_vertices,
    0 <= axis < 3

  every vertex in 0..count { turned(points, vertex, axis) == turned(others, vertex, axis) }
}

// Each vertex is predicted from the one before, so a group's are placed one at a time.
simd fn place(codes: Rows, axis: Int, offers: [u64], first_vertex: u16, edit points: [u8]) {
  require 0 <= axis < 3, offers.size <= group_size, points.size == points_size

  // Given the earlier points and the encoder's corrections, this gets the encoder's points.
  claim every original: Points {
    if are_corrections(codes, axis, offers, first_vertex, original)
        and agree(old points, original, first_vertex, axis) {
      agree(points, original, first_vertex + offers.size, axis)
    }
  }

  var changes = [[u32(0); group_size]; 3]
  for i in 0..3 {
    for k in 0..group_size { changes[i][k] = add_difference(0, codes[i][k]) }
  }

  (x_at, y_at, z_at) = (4 * axis, 4 * ((axis + 1) % 3), 4 * ((axis + 2) % 3))
  prove every i in 0..3 {
    every k in 0..group_size { changes[i][k] == add_difference(0, codes[i][k]) }
  }

  for k, offer in offers {
    invariant every original: Points {
      if are_corrections(codes, axis, offers, first_vertex, original)
          and agree(old points, original, first_vertex, axis) {
        agree(points, original, first_vertex + k, axis)
      }
    }

    Parallelogram { start, end, opposite } = unpack(offer)
    a = load(points, start, x_at, y_at, z_at)
    b = load(points, end, x_at, y_at, z_at)
    c = load(points, opposite, x_at, y_at, z_at)
    x = guess(a.x, b.x, c.x).bits() +% changes[0][k]
    y = guess(a.y, b.y, c.y).bits() +% changes[1][k]
    z = height(a, b, c, float(x), float(y)).bits() +% changes[2][k]
    at = Int(first_vertex +% u16.wrap(k)) * point_size
    points.store_le32(at + x_at, x)
    points.store_le32(at + y_at, y)
    points.store_le32(at + z_at, z)
  }
}

inline fn load(points: [u8], vertex: u16, x_at: Int, y_at: Int, z_at: Int) -> Vec3<F32> {
  at = Int(vertex) * point_size
  vec3(
    float(points.load_le32(at + x_at)),
    float(points.load_le32(at + y_at)),
    float(points.load_le32(at + z_at)),
  )
}
