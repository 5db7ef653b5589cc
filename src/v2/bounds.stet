// Lower bounds on the correction bits of whole families of recipes.
//
// Where normals came from unrounded corners, every computed recipe is nearly as good as the best,
// so each would have to be tried on most of a run before it lost. But a family's predictions all
// lie within a few floats of each other, so one pass can show that all of them lose.
//
// The bounds leave out signs, which only make a correction larger, so they cover reversed recipes
// too. Below, u is 2^-24, the most that rounding to single precision changes a number by, relative
// to it. A relative change of u moves a number by at most one float.
import vectors { Vec3, vec3 }
import cpu/simd512
import ../recipes { Formula, Product, Recipe }
import ../records { Bits, to_floats }
import ./batches { Batch, Corrections, batch_size, magnitude }

pub type Family =
  | single(Product)  // The scaled recipes that have this product, which is in single precision.
  | double           // The scaled recipes whose products are in double precision.
  | unscaled
  | only(Recipe)

pub fn family_of(recipe: Recipe) -> Family {
  :computed(formula) = recipe else return :only(recipe)
  if formula.scaling is :unscaled { return :unscaled }
  match formula.product {
    :cross(_, :single | :fused) | :single_newell => :single(formula.product)
    :cross(_, :mixed | :double) | :double_newell => :double
  }
}

// No recipe of the family needs fewer correction bits than this for the batch.
pub simd fn Family.least_cost(self, batch: Batch, edit scratch: Corrections) -> u32 {
  simd512.enable()
  match self {
    :single(:cross(pivot, :fused)) => single_bound(batch, :cross(pivot, :fused))
    :single(:cross(pivot, _)) => single_bound(batch, :cross(pivot, :single))
    :single(_) => single_bound(batch, :single_newell)
    :double => double_bound(batch)
    :unscaled => unscaled_bound(batch)
    :only(recipe) => batch.correct(recipe, edit scratch)
  }
}

// Adds up `bound` over the batch. Past its count, the normals and corners are 0, and so are bounds.
inline fn total(batch: Batch, bound: fn(Bits, [Bits; 3]) -> u32) -> u32 {
  var sum = u32(0)
  for k in 0..batch_size { sum = sum +% bound(batch.normal(k), batch.corners(k)) }
  sum
}

// A squared length is off by at most 3u, so its root by 1.5u, and rounding the root and its
// reciprocal adds 2u. So the `reciprocal` scaling is within 3.5u of the `converted` one, and nearer
// to those that share its squared length. With each one's last rounding, that's under 5 floats.
inline fn single_bound(batch: Batch, product: Product) -> u32 {
  total(batch, (normal, corners) => {
    (n, squared) = product.in_single(corners)
    near_unit(normal, n, squared, 4)
  })
}

// Where the edges are exact, double precision has room for every product and sum, so all seven
// products are the same vector. Rounding that here adds 2u to the 3.5u above, and the recipe that
// rounds its length adds 1u. With two roundings by half a float, that's under 8.
inline fn double_bound(batch: Batch) -> u32 {
  total(batch, (normal, corners) => {
    (n, squared) = Product.cross(:first, :mixed).in_single(corners)
    [a, b, c] = corners
    is_exact =
      are_close(a[0], b[0], c[0]) & are_close(a[1], b[1], c[1]) & are_close(a[2], b[2], c[2])
    bound = near_unit(normal, n, squared, 7)
    if is_exact { bound } else { 0 }
  })
}

// Whether three floats have one sign and are within a factor of 2, so their differences are exact.
inline fn are_close(a: u32, b: u32, c: u32) -> Bool {
  max(a, max(b, c)) -% min(a, min(b, c)) < 1 << 23
}

// For predictions that are at most `radius` floats from `n` over its length. Outside this range of
// lengths, the squares overflow or lose their precision.
inline fn near_unit(normal: Bits, n: Vec3<F32>, squared: F32, radius: u32) -> u32 {
  unit = n.scale(1.0 / squared.sqrt())
  bound = bits_beyond(normal[0], unit.x, radius)
    +% bits_beyond(normal[1], unit.y, radius)
    +% bits_beyond(normal[2], unit.z, radius)
  if (squared > 1e-30) & (squared < 1e30) { bound } else { 0 }
}

inline fn bits_beyond(actual: u32, center: F32, radius: u32) -> u32 {
  distance = i32.wrap(magnitude(actual) -% magnitude(center.bits()))
  least_bits(max(distance, 0 -% distance) -% i32.wrap(radius))
}

// A correction by this many floats or more, either way, has a code of at least twice that less 1.
inline fn least_bits(distance: i32) -> u32 {
  u32(u32.wrap(max(distance, 1) -% 1).bit_width()) + u32(distance > 0)
}

// No component of a product is over twice the square of the edges' largest, before rounding.
// Rounding adds most to Newell's sums, and there under 64u times that edge and the largest corner.
inline fn unscaled_bound(batch: Batch) -> u32 {
  total(batch, (normal, corners) => {
    (a, b, c) = (to_floats(corners[0]), to_floats(corners[1]), to_floats(corners[2]))
    edge = F32.from_bits(max(largest(b - a), largest(c - a)))
    corner = F32.from_bits(max(largest(a), max(largest(b), largest(c))))
    limit = magnitude((2.5 * edge * edge + 1e-5 * edge * corner + 1e-30).bits())
    least_bits(i32.wrap(magnitude(normal[0]) -% limit))
      +% least_bits(i32.wrap(magnitude(normal[1]) -% limit))
      +% least_bits(i32.wrap(magnitude(normal[2]) -% limit))
  })
}

inline fn largest(v: Vec3<F32>) -> u32 {
  max(magnitude(v.x.bits()), max(magnitude(v.y.bits()), magnitude(v.z.bits())))
}
