// Codes where each vertex is, as a correction to a prediction.
//
// A new vertex is predicted by completing a parallelogram across the edge that its triangle shares
// with an earlier one:
//
//          guess
//          /   \
//      start - end
//          \   /
//         opposite
//
// On a scan, the guess is much further off along the surface than above or below it. So the axis
// that the surface faces most is coded last, after sliding the guess along the earlier triangle's
// plane to where the other two axes turned out to be.
import vectors { Axis, Vec3 }
import ./floats { bits_if_finite, corrected, correction, exponent, longest_last }
import ./mesh { previous }
import ./models { Numbers }
import ./range_coder { Decoder, Encoder }
import ./records { Bits, to_floats }
import ./surface { Surface }

data Neighbors { start: u32, end: u32, opposite: u32 }

// How far off the predictions have been around a vertex, as a base-2 logarithm in sixteenths. It
// says how long a correction to expect, so rough and smooth regions don't spoil each other's odds.
// `along` is for the first two axes to be coded, and `height` for the last.
data Roughness { along: u16 = 0, height: u16 = 0 }

const roughness_unit = 16

// There's a code for each length that a correction can be expected to have, from 0 to 32 bits in
// steps of a half.
const expectation_count = 65

pub fn encode(surface: Surface, points: [Bits]) -> List<u8> {
  var encoder = Encoder()
  _ = place_vertices(surface, (edit numbers, vertex, axis, predicted) => {
    code = correction(points[vertex][axis], predicted)
    numbers.write(edit encoder, code)
    code
  })

  encoder.finish()
}

pub fn decode(stream: [u8], surface: Surface) -> List<Bits> {
  var decoder = Decoder(stream)
  points = place_vertices(surface, (edit numbers, _, _, _) => numbers.read(edit decoder))
  decoder.finish()
  points
}

// The encoder and the decoder both run this, so they can't predict differently. `exchange` is given
// a code to use, a vertex, an axis and a prediction. It writes or reads the correction.
inline fn place_vertices<E>(
  surface: Surface,
  exchange: fn(edit Numbers, u32, Axis, u32) -> u32 fails E,
) -> List<Bits> {
  var points = List.filled(surface.vertex_count, [u32(0); 3])
  var roughness = List.filled(surface.vertex_count, Roughness {})
  var along_codes = List.filled(expectation_count, Numbers())
  var height_codes = List.filled(expectation_count, Numbers())
  var vertex = u32(0)
  for corner, used in surface.vertices {
    if used != vertex { continue }
    Neighbors { start, end, opposite } = neighbors_of(surface, u32(corner))
    (a, b, c) = (widen(points[start]), widen(points[end]), widen(points[opposite]))
    guess = a + b - c
    facing = (a - c).cross(b - c)
    around = mean(roughness[start], roughness[end], roughness[opposite])
    [first, second, last] = longest_last(facing)

    var point = [u32(0); 3], rise = 0.0, along_errors = 0
    for axis in [first, second] {
      predicted = bits_if_finite(F32(guess.component(axis)), points[start][axis])
      code =
        exchange(edit along_codes[expectation(around.along, predicted)], vertex, axis, predicted)
      point[axis] = corrected(predicted, code)
      rise += facing.component(axis) * (F64(F32.from_bits(point[axis])) - guess.component(axis))
      along_errors += error_size(code, predicted, point[axis])
    }

    // A collapsed triangle has no plane to slide along.
    slide = if facing.component(last) == 0.0 { 0.0 } else { rise / facing.component(last) }
    predicted = bits_if_finite(F32(guess.component(last) - slide), points[start][last])
    code =
      exchange(edit height_codes[expectation(around.height, predicted)], vertex, last, predicted)
    point[last] = corrected(predicted, code)

    points[vertex] = point
    roughness[vertex] = around.after(along_errors / 2, error_size(code, predicted, point[last]))
    vertex += 1
  }

  points
}

// Takes the corner at which a vertex is first used. If its triangle shares no edge with an earlier
// one, the parallelogram shrinks to the vertex that came before, or for the first, to the origin.
inline fn neighbors_of(surface: Surface, corner: u32) -> Neighbors {
  if corner % 3 == 2 and surface.across[corner - 2] < corner - 2 {
    return Neighbors {
      start: surface.vertices[corner - 1],
      end: surface.vertices[corner - 2],
      opposite: surface.vertices[previous(surface.across[corner - 2])],
    }
  }

  last = surface.vertices[corner].saturating_sub(1)
  Neighbors { start: last, end: last, opposite: last }
}

inline fn widen(point: Bits) -> Vec3<F64> { to_floats(point).to_f64() }

inline fn mean(a: Roughness, b: Roughness, c: Roughness) -> Roughness {
  Roughness {
    along: (a.along + b.along + c.along) / 3,
    height: (a.height + b.height + c.height) / 3,
  }
}

inline fn Roughness.after(self, along_error: Int, height_error: Int) -> Roughness {
  Roughness {
    along: u16((3 * Int(@along) + along_error) / 4),
    height: u16((3 * Int(@height) + height_error) / 4),
  }
}

// Floats are closer together near 0, so the same error takes more bits there. These two functions
// convert between a correction's length and a roughness, which doesn't depend on that.
inline fn error_size(code: u32, predicted: u32, actual: u32) -> Int {
  roughness_unit * (code.bit_width() + max(exponent(predicted), exponent(actual)))
}

inline fn expectation(roughness: Int, predicted: u32) -> Int {
  (2 * roughness / roughness_unit - 2 * Int(exponent(predicted))).clamp(0, expectation_count - 1)
}
