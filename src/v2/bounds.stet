// Lower bounds on the correction bits of whole families of recipes.
//
// Where normals came from unrounded corners, every computed recipe is nearly as good as the best,
// so each would have to be tried on most of a run before it lost. But a family's predictions all
// lie within a few floats of each other, so one pass can show that all of them lose.
//
// The bounds leave out signs, which only make a correction larger, so they cover reversed recipes
// too. Below, u is 2^-24, the most that rounding to single precision changes a number by, relative
// to it. A relative change of u moves a number by at most one float.
import vectors { Vec3, vec3 }
import cpu/simd512
import ../floats
import ../recipes { Formula, Product, Recipe, Scaling }
import ../records { Bits, to_floats }
import ./batches { each_lane, Batch, batch_size, magnitude }

// Each recipe is in one of the first four. The others are narrower, so their bounds are tighter.
pub type Family =
  | single(Product)  // The scaled recipes that have this product, which is in single precision.
  | double           // The scaled recipes whose products are in double precision.
  | unscaled
  | only(Recipe)
  | unconverted(Product)  // The scaled recipes that have this product, apart from `converted`.
  | unconverted_double
  | converted_double

pub spec fn Family.has(self, recipe: Recipe) -> Bool {
  :computed(Formula { product, scaling, .. }) = recipe else return self == :only(recipe)
  match self {
    :unscaled => scaling is :unscaled
    _ if scaling is :unscaled => false
    :single(shared) => product == shared and product.is_single()
    :double => not product.is_single()
    :only(_) => false
    :unconverted(shared) => product == shared and scaling is not :converted
    :unconverted_double => not product.is_single() and scaling is not :converted
    :converted_double => not product.is_single() and scaling is :converted
  }
}

// That this is true of every batch rests on how floats round, and is only tested.
pub spec fn hold_for(batch: Batch) -> Bool {
  every family: Family {
    every recipe: Recipe {
      if family.has(recipe) { family.least_cost(batch) <= batch.cost(recipe) }
    }
  }
}

pub fn family_of(recipe: Recipe) -> Family {
  claim result.has(recipe)

  :computed(formula) = recipe else return :only(recipe)
  if formula.scaling is :unscaled { return :unscaled }
  if formula.product.is_single() { :single(formula.product) } else { :double }
}

// The widest come first.
pub fn narrow_families_of(recipe: Recipe) -> List<Family> {
  // The tests of the bounds rely on these two functions naming all of a recipe's families.
  claim every family: Family {
    family.has(recipe) == (family == family_of(recipe) or result.has(family))
  }

  :computed(Formula { product, scaling, .. }) = recipe else return []
  match scaling {
    :unscaled => []
    :converted => if product.is_single() { [] } else { [:converted_double] }
    _ if product.is_single() => [:unconverted(product)]
    else => [:unconverted_double, :unconverted(product)]
  }
}

// No recipe of the family needs fewer correction bits than this for the batch.
pub fn Family.least_cost(self, batch: Batch) -> u32 {
  match self {
    :single(product) => single_bound(batch, product, 4)
    :double => double_bound(batch)
    :unscaled => unscaled_bound(batch)
    :only(recipe) => batch.count_bits(recipe)
    :unconverted(product) if product.is_single() => single_bound(batch, product, 2)
    :unconverted(product) => unconverted_double_bound(batch, product)
    :unconverted_double => shared_double_bound(batch)
    :converted_double => converted_double_bound(batch)
  }
}

// Adds up `bound` over the batch. Past its count, the normals and corners are 0, and so are bounds.
inline fn total(batch: Batch, bound: fn(Bits, [Bits; 3]) -> u32) -> u32 {
  var bounds = [u32(0); batch_size], sum = u32(0)
  each_lane(batch.count, k => { bounds[k] = bound(batch.normal(k), batch.corners(k)) })
  for k in 0..batch_size { sum = sum +% bounds[k] }
  sum
}

// This measures from the `reciprocal` scaling. Rounding the root and its reciprocal puts that
// within 2u of the others that share its squared length. The squared length is off by at most 3u,
// and so its root by 1.5u, which puts it within 3.5u of `converted`. That's 2 floats, or 4.
simd fn single_bound(batch: Batch, product: Product, radius: u32) -> u32 {
  simd512.enable()
  var bound = u32(0)
  match product {
    :cross(pivot, :fused) =>
      pivot.specialize(known => { bound = near_single(batch, :cross(known, :fused), radius) })
    :cross(pivot, _) =>
      pivot.specialize(known => { bound = near_single(batch, :cross(known, :single), radius) })
    else => bound = near_single(batch, :single_newell, radius)
  }

  bound
}

inline fn near_single(batch: Batch, product: Product, radius: u32) -> u32 {
  total(batch, (normal, corners) => {
    (n, squared) = product.in_single(corners)
    bits_beyond(normal, n.scale(1.0 / squared.sqrt()), radius) & in_range(squared)
  })
}

// Where the edges are exact, double precision has room for every product and sum, so all seven
// products are the same vector. Rounding that here adds 2u to the 3.5u above, and the recipe that
// rounds its length adds 1u. That's 7 floats.
simd fn double_bound(batch: Batch) -> u32 {
  simd512.enable()
  total(batch, (normal, corners) => {
    (n, squared) = Product.cross(:first, :mixed).in_single(corners)
    bits_beyond(normal, n.scale(1.0 / squared.sqrt()), 7)
      & in_range(squared)
      & has_exact_edges(corners)
      & has_full_precision(n)
  })
}

// Where the edges are exact, these recipes all predict the same.
simd fn converted_double_bound(batch: Batch) -> u32 {
  simd512.enable()
  total(batch, (normal, corners) => {
    (n, squared) = Product.cross(:first, :mixed).in_single(corners)
    unit = Scaling.divided.of_single(n, squared)
    bits_beyond(normal, unit, 0) & in_range(squared) & has_exact_edges(corners)
  })
}

// Measured from the `reciprocal` scaling in double precision, only that 1u is left.
simd fn unconverted_double_bound(batch: Batch, product: Product) -> u32 {
  simd512.enable()
  var bound = u32(0)
  match product {
    :cross(pivot, :mixed) =>
      pivot.specialize(known => { bound = near_double(batch, :cross(known, :mixed)) })
    :cross(pivot, _) =>
      pivot.specialize(known => { bound = near_double(batch, :cross(known, :double)) })
    else => bound = near_double(batch, :double_newell)
  }

  bound
}

simd fn shared_double_bound(batch: Batch) -> u32 {
  simd512.enable()
  total(
    batch,
    (normal, corners) => beyond_double(:cross(:first, :mixed), normal, corners)
      & has_exact_edges(corners),
  )
}

inline fn near_double(batch: Batch, product: Product) -> u32 {
  total(batch, (normal, corners) => beyond_double(product, normal, corners))
}

inline fn beyond_double(product: Product, normal: Bits, corners: [Bits; 3]) -> u32 {
  n = product.in_double(corners)
  squared = n.dot(n)
  bits_beyond(normal, n.scale(1.0 / squared.sqrt()).to_f32(), 1) & in_range(F32(squared))
}

// This and the two tests below return all ones for yes. Floats that have one sign, and are within a
// factor of 2, have exact differences.
inline fn has_exact_edges(corners: [Bits; 3]) -> u32 {
  [a, b, c] = corners
  widest = spread(a[0], b[0], c[0]) | spread(a[1], b[1], c[1]) | spread(a[2], b[2], c[2])
  if widest < 1 << 23 { u32.max_value() } else { 0 }
}

inline fn spread(a: u32, b: u32, c: u32) -> u32 { max(a, max(b, c)) -% min(a, min(b, c)) }

// Outside this range, squares overflow or lose their precision.
inline fn in_range(squared: F32) -> u32 {
  if (squared > 1e-30) & (squared < 1e30) { u32.max_value() } else { 0 }
}

// Rounding changes a component by far more than u if it leaves it subnormal, or 0.
inline fn has_full_precision(n: Vec3<F32>) -> u32 {
  least = min(magnitude(n.x.bits()), min(magnitude(n.y.bits()), magnitude(n.z.bits())))
  if least >= 1 << 23 { u32.max_value() } else { 0 }
}

// For predictions whose components are at most `radius` floats from the center's.
inline fn bits_beyond(normal: Bits, center: Vec3<F32>, radius: u32) -> u32 {
  bits_to(normal[0], center.x, radius)
    +% bits_to(normal[1], center.y, radius)
    +% bits_to(normal[2], center.z, radius)
}

inline fn bits_to(actual: u32, center: F32, radius: u32) -> u32 {
  (a, b) = (magnitude(actual), magnitude(center.bits()))
  least_bits(i32.wrap(max(a, b) -% min(a, b) -% radius))
}

// If a prediction is as near the center as its family's bound supposes, its correction has at
// least the bits that the bound counts. That it's so near is only tested.
pub proof fn bits_to_is_a_bound(actual: u32, predicted: u32, center: F32, radius: u32) {
  require radius < 1 << 31
  require (Int(magnitude(predicted)) - Int(magnitude(center.bits()))).abs() <= radius

  claim bits_to(actual, center, radius) <= floats.correction(actual, predicted).bit_width()

  far_floats_have_large_codes(actual, predicted)
}

proof fn far_floats_have_large_codes(actual: u32, predicted: u32) {
  claim 2 * Int(magnitude(actual))
    <= floats.correction(actual, predicted) + 2 * Int(magnitude(predicted)) + 1 by bits
  claim 2 * Int(magnitude(predicted))
    <= floats.correction(actual, predicted) + 2 * Int(magnitude(actual)) + 1 by bits
}

// A correction by this many floats or more, either way, has a code of at least twice that less 1.
inline fn least_bits(distance: i32) -> u32 {
  claim every code: u32 {
    if code >= 2 * Int(distance) - 1 { result <= code.bit_width() }
  }

  u32((max(u32.wrap(max(distance, 0)) <<% 1, 1) -% 1).bit_width())
}

// No component of a product is over twice the square of the edges' largest, before rounding.
// Rounding adds most to Newell's sums, and there under 64u times that edge and the largest corner.
simd fn unscaled_bound(batch: Batch) -> u32 {
  simd512.enable()
  total(batch, (normal, corners) => {
    (a, b, c) = (to_floats(corners[0]), to_floats(corners[1]), to_floats(corners[2]))
    edge = F32.from_bits(max(largest(b - a), largest(c - a)))
    corner = F32.from_bits(max(largest(a), max(largest(b), largest(c))))

    // A tiny edge has to meet a huge corner before it's made any smaller, or it could vanish.
    limit = magnitude((2.5 * edge * edge + 1e-5 * (edge * corner) + 1e-30).bits())
    least_bits(i32.wrap(magnitude(normal[0]) -% limit))
      +% least_bits(i32.wrap(magnitude(normal[1]) -% limit))
      +% least_bits(i32.wrap(magnitude(normal[2]) -% limit))
  })
}

inline fn largest(v: Vec3<F32>) -> u32 {
  max(magnitude(v.x.bits()), max(magnitude(v.y.bits()), magnitude(v.z.bits())))
}
