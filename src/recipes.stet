// The ways in which exporting programs work out a normal. They agree in exact arithmetic, but each
// rounds differently, so only the exporter's own recipe gets every last bit right.
//
// Packed files depend on the order of every operation here, so no expression may be rearranged.
import vectors { Axis, Vec3, vec3 }
import ./floats { bits_if_finite, corrected, correction, longest_last }
import ./records { Bits, to_floats }

// The corner at which a cross product's two edges meet. The corners are a, b and c.
pub table Pivot | words: Str {
  first         | "(b - a) x (c - a)"
  second        | "(b - a) x (c - b)"
  third         | "(a - c) x (b - c)"
}

pub table Precision | words: Str {
  single            | "single precision"
  fused             | "single precision with fused multiply-adds"
  mixed             | "double precision from single-precision edges"
  double            | "double precision"
}

// How a vector at right angles to the triangle is found.
pub type Product = cross(Pivot, Precision) | single_newell | double_newell

pub table Scaling | words: Str {
  divided         | "divided by its length"
  reciprocal      | "times the reciprocal of its length"
  other_length    | "divided by a length that's kept in the other precision"
  converted       | "converted to the other precision and divided by its length"
  unscaled        | "not scaled"
}

pub data Formula { product: Product, scaling: Scaling, is_reversed: Bool }

pub type Recipe =
  | repeated  // The normal before, or zero at first. This suits normals that mean nothing.
  | computed(Formula)
  | unrounded(Bool)  // Computed before the corners were rounded. It's reversed if this is true.

// A recipe is written as its position in this list, so new ones have to go at the end.
pub const all: List<Recipe> = list_recipes()

fn list_recipes() -> List<Recipe> {
  var products = List<Product>()
  for precision in Precision.all {
    for pivot in Pivot.all { products.push(:cross(pivot, precision)) }
  }

  products.extend([:single_newell, :double_newell])
  var recipes: List<Recipe> = [:repeated]
  for is_reversed in [false, true] {
    for product in products {
      for scaling in Scaling.all {
        recipes.push(:computed(Formula { product, scaling, is_reversed }))
      }
    }

    recipes.push(:unrounded(is_reversed))
  }

  recipes
}

pub fn Recipe.description(self) -> Text {
  match self {
    :repeated => "the same as the normal before"
    :computed(Formula { product, scaling, is_reversed }) => {
      "{product.description()}, {scaling.words}{reversal(is_reversed)}"
    }
    :unrounded(is_reversed) => "computed before the corners were rounded{reversal(is_reversed)}"
  }
}

fn Product.description(self) -> Text {
  match self {
    :cross(pivot, precision) => "{pivot.words} in {precision.words}"
    :single_newell => "Newell's sums in single precision"
    :double_newell => "Newell's sums in double precision"
  }
}

fn reversal(is_reversed: Bool) -> Str {
  if is_reversed { ", reversed" } else { "" }
}

// `before` is the normal of the triangle before.
pub inline fn Recipe.predict(self, corners: [Bits; 3], before: Bits) -> Bits {
  formula = match self {
    :repeated => return before
    :computed(formula) => formula
    :unrounded(is_reversed) => exact_formula(is_reversed)
  }

  normal = if formula.product.is_single() {
    (n, squared) = formula.product.in_single(corners)
    formula.scaling.of_single(n, squared)
  } else {
    formula.scaling.of_double(formula.product.in_double(corners))
  }

  formula.finish(normal)
}

// This is the nearest that rounded corners come to a normal from unrounded ones.
pub inline fn exact_formula(is_reversed: Bool) -> Formula {
  Formula { product: :cross(:first, :double), scaling: :divided, is_reversed }
}

pub inline fn Formula.finish(self, n: Vec3<F32>) -> Bits {
  flip = u32(@is_reversed) << 31
  [finished(n.x, flip), finished(n.y, flip), finished(n.z, flip)]
}

// Most programs write zeros for a triangle that has collapsed.
inline fn finished(component: F32, flip: u32) -> u32 {
  if component.is_finite() { component.bits() ^ flip } else { 0 }
}

// Returns the last-bit differences that turn a prediction into the actual normal.
pub inline fn Recipe.corrections(self, predicted: Bits, normal: Bits) -> [u32; 3] {
  // Every normal survives under every recipe, however meaningless it is.
  claim @restore(predicted, result) == normal

  [i, j, k] = @axes(predicted)
  last = @predict_last(predicted[k], normal[i], normal[j])
  [
    correction(normal[i], predicted[i]),
    correction(normal[j], predicted[j]),
    correction(normal[k], last),
  ]
}

pub inline fn Recipe.restore(self, predicted: Bits, corrections: [u32; 3]) -> Bits {
  [i, j, k] = @axes(predicted)
  var normal = [u32(0); 3]
  normal[i] = corrected(predicted[i], corrections[0])
  normal[j] = corrected(predicted[j], corrections[1])
  normal[k] = corrected(@predict_last(predicted[k], normal[i], normal[j]), corrections[2])
  normal
}

// The order of the axes in a normal's corrections.
pub inline fn Recipe.axes(self, predicted: Bits) -> [Axis; 3] {
  if self is :unrounded(_) { longest_last(to_floats(predicted).to_f64()) } else { [0, 1, 2] }
}

// A normal from unrounded corners can't be recomputed exactly, but its length is still 1. So once
// its two shorter components are known, they give the longest.
inline fn Recipe.predict_last(self, predicted: u32, first: u32, second: u32) -> u32 {
  if self is :unrounded(_) { from_unit_length(predicted, first, second) } else { predicted }
}

pub inline fn from_unit_length(predicted: u32, first: u32, second: u32) -> u32 {
  (x, y) = (F64(F32.from_bits(first)), F64(F32.from_bits(second)))
  last = F32((1.0 - x * x - y * y).sqrt()).copysign(F32.from_bits(predicted))
  if predicted == 0 { 0 } else { bits_if_finite(last, predicted) }
}

pub inline fn Product.is_single(self) -> Bool {
  self is :cross(_, :single | :fused) | :single_newell
}

// Returns a product in single precision, and its squared length as its recipes add that up. One
// that's computed in double precision is rounded.
pub inline fn Product.in_single(self, corners: [Bits; 3]) -> (Vec3<F32>, F32) {
  (a, b, c) = (to_floats(corners[0]), to_floats(corners[1]), to_floats(corners[2]))
  n = match self {
    :cross(pivot, :single) => {
      (u, v) = pivot.edges(a, b, c)
      cross(u, v)
    }
    :cross(pivot, :fused) => {
      (u, v) = pivot.edges(a, b, c)
      fused = fused_cross(u, v)
      return (fused, fused_squared_length(fused))
    }
    :single_newell => newell(a, b, c)
    else => @in_double(corners).to_f32()
  }

  (n, squared_length(n))
}

// This is for the products that aren't single.
pub inline fn Product.in_double(self, corners: [Bits; 3]) -> Vec3<F64> {
  (a, b, c) = (to_floats(corners[0]), to_floats(corners[1]), to_floats(corners[2]))
  match self {
    :cross(pivot, :mixed) => {
      (u, v) = pivot.edges(a, b, c)
      cross(u.to_f64(), v.to_f64())
    }
    :cross(pivot, _) => {
      (u, v) = pivot.edges(a.to_f64(), b.to_f64(), c.to_f64())
      cross(u, v)
    }
    else => newell(a.to_f64(), b.to_f64(), c.to_f64())
  }
}

inline fn Pivot.edges<T: Float>(self, a: Vec3<T>, b: Vec3<T>, c: Vec3<T>) -> (Vec3<T>, Vec3<T>) {
  match self {
    :first => (b - a, c - a)
    :second => (b - a, c - b)
    :third => (a - c, b - c)
  }
}

// Calls `f` with this pivot as a constant, so that a loop in `f` is compiled for each.
pub inline fn Pivot.specialize(self, f: fn(Pivot)) {
  match self {
    :first => f(:first)
    :second => f(:second)
    :third => f(:third)
  }
}

// Does the same for a scaling.
pub inline fn Scaling.specialize(self, f: fn(Scaling)) {
  match self {
    :divided => f(:divided)
    :reciprocal => f(:reciprocal)
    :other_length => f(:other_length)
    :converted => f(:converted)
    :unscaled => f(:unscaled)
  }
}

pub inline fn Scaling.of_single(self, n: Vec3<F32>, squared: F32) -> Vec3<F32> {
  match self {
    :divided => over(n, squared.sqrt())
    :reciprocal => n.scale(1.0 / squared.sqrt())
    :other_length => over(n.to_f64(), F64(squared).sqrt()).to_f32()
    :converted => unit(n.to_f64()).to_f32()
    :unscaled => n
  }
}

pub inline fn Scaling.of_double(self, n: Vec3<F64>) -> Vec3<F32> {
  match self {
    :divided => unit(n).to_f32()
    :reciprocal => n.scale(1.0 / squared_length(n).sqrt()).to_f32()
    :other_length => over(n, F64(F32(squared_length(n).sqrt()))).to_f32()
    :converted => unit(n.to_f32())
    :unscaled => n.to_f32()
  }
}

inline fn cross<T: Float>(u: Vec3<T>, v: Vec3<T>) -> Vec3<T> {
  vec3(u.y * v.z - u.z * v.y, u.z * v.x - u.x * v.z, u.x * v.y - u.y * v.x)
}

// This is how C compilers contract the expressions in `cross`.
inline fn fused_cross(u: Vec3<F32>, v: Vec3<F32>) -> Vec3<F32> {
  vec3(
    u.y.mul_add(v.z, -(u.z * v.y)),
    u.z.mul_add(v.x, -(u.x * v.z)),
    u.x.mul_add(v.y, -(u.y * v.x)),
  )
}

inline fn fused_squared_length(n: Vec3<F32>) -> F32 {
  n.z.mul_add(n.z, n.x.mul_add(n.x, n.y * n.y))
}

inline fn newell<T: Float>(a: Vec3<T>, b: Vec3<T>, c: Vec3<T>) -> Vec3<T> {
  newell_term(a, b) + newell_term(b, c) + newell_term(c, a)
}

inline fn newell_term<T: Float>(p: Vec3<T>, q: Vec3<T>) -> Vec3<T> {
  vec3((p.y - q.y) * (p.z + q.z), (p.z - q.z) * (p.x + q.x), (p.x - q.x) * (p.y + q.y))
}

inline fn squared_length<T: Float>(n: Vec3<T>) -> T { n.x * n.x + n.y * n.y + n.z * n.z }
inline fn unit<T: Float>(n: Vec3<T>) -> Vec3<T> { over(n, squared_length(n).sqrt()) }

inline fn over<T: Float>(n: Vec3<T>, length: T) -> Vec3<T> {
  vec3(n.x / length, n.y / length, n.z / length)
}
