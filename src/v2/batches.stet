// Triangles in columns, so that a recipe can be worked out for many of them at once.
import vectors { Vec3, vec3 }
import cpu/simd512
import ../floats { corrected, correction }
import ../recipes { Formula, Product, Recipe, Scaling, exact_formula, from_unit_length }
import ../records { Bits, record_size }
import ./rice { group_size }

pub const batch_size = 128
pub const batch_bytes = batch_size * record_size

pub type Count = Int where 0 <= it <= batch_size
pub type Column = [u32; batch_size]
pub type Columns = [Column; 3]

pub const blank: Columns = [[0; batch_size]; 3]

const lanes = 16

// `columns` has the twelve floats of a record. Past `count`, they're 0. `before` is the normal of
// the triangle that comes before the batch.
pub type Batch {
  columns: [Column; 12] = [[0; batch_size]; 12],
  pub readonly count: Count = 0,
  before: Bits = [0; 3],
}

pub fn Batch.new() -> Batch { Batch {} }

pub fn count_in(triangles: [u8]) -> Size { triangles.size.ceil_div(batch_bytes) }

// The four bytes from `at`. Any that lie outside the records count as 0.
spec fn word(triangles: [u8], at: Int) -> u32 {
  if 0 <= at and at + 4 <= triangles.size { triangles.load_le32(at) } else { 0 }
}

// A run's batch of that number.
pub spec fn batch_at(triangles: [u8], number: Int) -> Batch {
  first = number * batch_size
  before = (first - 1) * record_size
  Batch {
    columns: columns_from(triangles, first),
    count: (triangles.size / record_size - first).clamp(0, batch_size),
    before: [word(triangles, before), word(triangles, before + 4), word(triangles, before + 8)],
  }
}

spec fn columns_from(triangles: [u8], first: Int) -> [Column; 12] {
  claim every column in 0..12 {
    every k in 0..batch_size {
      result[column][k] == word(triangles, (first + k) * record_size + 4 * column)
    }
  }

  var columns = [[u32(0); batch_size]; 12]
  for column in 0..12 { columns[column] = column_from(triangles, first, column) }
  columns
}

spec fn column_from(triangles: [u8], first: Int, column: Int) -> Column {
  claim every k in 0..batch_size {
    result[k] == word(triangles, (first + k) * record_size + 4 * column)
  }

  var values = [u32(0); batch_size]
  for k in 0..batch_size {
    values[k] = word(triangles, (first + k) * record_size + 4 * column)
  }

  values
}

pub fn Batch.load(edit self, triangles: [u8], number: Size) {
  claim if triangles.size % record_size == 0 and number * batch_bytes < triangles.size {
    self == batch_at(triangles, number)
  }

  @before = if number == 0 {
    [0; 3]
  } else {
    records.load(triangles, number * batch_size - 1).normal
  }

  @load_records(triangles.chunk_up_to(number, batch_bytes))
}

// Loads at most a batch of records, and leaves `before` as it was.
pub fn Batch.load_records(edit self, triangles: [u8]) {
  claim @count == triangles.size / record_size and @before == old @before
  claim if triangles.size % record_size == 0 {
    every column in 0..12 {
      every k in 0..batch_size {
        @columns[column][k] == word(triangles, k * record_size + 4 * column)
      }
    }
  }

  @count = records.count(triangles)
  if triangles.size == batch_bytes {
    transpose(triangles, edit @columns)
  } else {
    var padded = [u8(0); batch_bytes]
    padded[..triangles.size].copy_from(triangles)
    transpose(padded, edit @columns)
  }
}

simd fn transpose(triangles: [u8], edit columns: [Column; 12]) {
  require triangles.size == batch_bytes

  claim every column in 0..12 { has_column(columns[column], triangles, column, batch_size) }

  simd512.enable()
  for first in 0..batch_size by lanes {
    invariant every column in 0..12 { has_column(columns[column], triangles, column, first) }

    part = triangles[first * record_size..][..lanes * record_size]
    for quad in 0..3 {
      rows = quads_to_rows((lane, i) => part.load_le32(lane * record_size + 16 * quad + 4 * i))
      for i in 0..4 {
        for k in 0..lanes { columns[4 * quad + i][first + k] = rows[i][k] }
      }
    }
  }
}

spec fn has_column(values: Column, triangles: [u8], column: Int, count: Int) -> Bool {
  require triangles.size == batch_bytes, 0 <= column < 12, count <= batch_size

  every k in 0..count {
    values[k] == triangles.load_le32(k * record_size + 4 * column)
  }
}

// Writes normals into at most a batch of records.
pub fn store_normals(normals: Columns, edit triangles: [u8]) {
  require triangles.size <= batch_bytes

  for k in 0..records.count(triangles) {
    edit record = triangles[k * record_size..][..record_size]
    for axis in 0..3 { record.store_le32(4 * axis, normals[axis][k]) }
  }
}

// Returns `item(lane, i)` in row i. Where a lane's four items lie side by side, this compiles to a
// load for each lane and eight shuffles.
pub inline fn quads_to_rows(item: fn(Int, Int) -> u32) -> [[u32; lanes]; 4] {
  claim every i in 0..4 {
    every lane in 0..lanes { result[i][lane] == item(lane, i) }
  }

  var quads = [[u32(0); lanes]; 4], pairs = [[u32(0); lanes]; 4], rows = [[u32(0); lanes]; 4]
  for i in 0..4 {
    for k in 0..lanes { quads[i][k] = item(k / 4 * 4 + i, k % 4) }
  }

  for i in 0..4 {
    for k in 0..lanes {
      pairs[i][k] = quads[i / 2 * 2 + k % 2][k / 4 * 4 + i % 2 * 2 + k % 4 / 2]
    }
  }

  for i in 0..4 {
    for k in 0..lanes {
      rows[i][k] = pairs[i / 2 + k % 4 / 2 * 2][k / 4 * 4 + i % 2 * 2 + k % 2]
    }
  }

  rows
}

// Calls `f` with the first `count` places of a batch, and any more that fill a group of Rice codes.
// Each inner loop is one vector long.
pub inline fn each_lane(count: Int, f: fn(Int)) { each_by(lanes, count, f) }

// A vector holds half as many doubles.
inline fn each_double(count: Int, f: fn(Int)) { each_by(lanes / 2, count, f) }

inline fn each_by(width: Int, count: Int, f: fn(Int)) {
  for vector in 0..min(count.round_up(group_size), batch_size) / width {
    for k in 0..width { f(vector * width + k) }
  }
}

pub inline fn Batch.normal(self, k: Int) -> Bits { @bits_at(0, k) }

pub inline fn Batch.corners(self, k: Int) -> [Bits; 3] {
  [@bits_at(3, k), @bits_at(6, k), @bits_at(9, k)]
}

inline fn Batch.bits_at(self, column: Int, k: Int) -> Bits {
  [@columns[column][k], @columns[column + 1][k], @columns[column + 2][k]]
}

pub inline fn at(columns: Columns, k: Int) -> Bits { [columns[0][k], columns[1][k], columns[2][k]] }

pub inline fn put(edit columns: Columns, k: Int, bits: Bits) {
  columns[0][k] = bits[0]
  columns[1][k] = bits[1]
  columns[2][k] = bits[2]
}

pub spec fn Batch.prediction(self, recipe: Recipe, k: Int) -> Bits {
  require 0 <= k < batch_size

  match recipe {
    :repeated => if k == 0 { @before } else { @normal(k - 1) }
    :computed(formula) => computed(formula, @corners(k))
    :unrounded(is_reversed) => computed(exact_formula(is_reversed), @corners(k))
  }
}

spec fn computed(formula: Formula, corners: [Bits; 3]) -> Bits {
  if formula.product.is_single() {
    (n, squared) = formula.product.in_single(corners)
    formula.finish(scale_single(formula.scaling, n, squared))
  } else {
    formula.finish(scale_double(formula.scaling, formula.product.in_double(corners)))
  }
}

// Does what `Recipe.predict` does, for each triangle.
pub simd fn Batch.predict(self, recipe: Recipe, edit predicted: Columns) {
  claim every k in 0..@count { at(predicted, k) == @prediction(recipe, k) }

  simd512.enable()
  formula = match recipe {
    :repeated => {
      put(edit predicted, 0, @before)
      for k in 1..batch_size { put(edit predicted, k, @normal(k - 1)) }
      return
    }
    :computed(formula) => formula
    :unrounded(is_reversed) => exact_formula(is_reversed)
  }

  if formula.product.is_single() {
    @predict_in_single(formula, edit predicted)
  } else {
    @predict_in_double(formula, edit predicted)
  }
}

// Each arm below is a loop of its own, since a loop is only vectorized if it has no choice to make.
simd fn Batch.predict_in_single(self, formula: Formula, edit predicted: Columns) {
  proved require formula.product.is_single()
  claim every k in 0..@count { at(predicted, k) == computed(formula, @corners(k)) }

  simd512.enable()
  var products = [[F32(0); batch_size]; 4]
  match formula.product {
    :cross(pivot, :fused) =>
      pivot.specialize(known => @multiply_in_single(:cross(known, :fused), edit products))
    :cross(pivot, _) =>
      pivot.specialize(known => @multiply_in_single(:cross(known, :single), edit products))
    else => @multiply_in_single(:single_newell, edit products)
  }

  formula.scaling.specialize(scaling => {
    each_by(if scaling is :other_length | :converted { lanes / 2 } else { lanes }, @count, k => {
      invariant every j in 0..min(k, @count) { at(predicted, j) == computed(formula, @corners(j)) }

      n = vec3(products[0][k], products[1][k], products[2][k])
      put(edit predicted, k, formula.finish(scale_single(scaling, n, products[3][k])))
    })
  })
}

inline fn Batch.multiply_in_single(self, product: Product, edit out: [[F32; batch_size]; 4]) {
  claim every k in 0..@count {
    identical((vec3(out[0][k], out[1][k], out[2][k]), out[3][k]), product.in_single(@corners(k)))
  }

  each_lane(@count, k => {
    (n, squared) = product.in_single(@corners(k))
    (out[0][k], out[1][k], out[2][k], out[3][k]) = (n.x, n.y, n.z, squared)
  })
}

simd fn Batch.predict_in_double(self, formula: Formula, edit predicted: Columns) {
  proved require not formula.product.is_single()
  claim every k in 0..@count { at(predicted, k) == computed(formula, @corners(k)) }

  simd512.enable()
  var products = [[0.0; batch_size]; 3]
  match formula.product {
    :cross(pivot, :mixed) =>
      pivot.specialize(known => @multiply_in_double(:cross(known, :mixed), edit products))
    :cross(pivot, _) =>
      pivot.specialize(known => @multiply_in_double(:cross(known, :double), edit products))
    else => @multiply_in_double(:double_newell, edit products)
  }

  formula.scaling.specialize(scaling => {
    each_double(@count, k => {
      invariant every j in 0..min(k, @count) { at(predicted, j) == computed(formula, @corners(j)) }

      n = vec3(products[0][k], products[1][k], products[2][k])
      put(edit predicted, k, formula.finish(scale_double(scaling, n)))
    })
  })
}

inline fn Batch.multiply_in_double(self, product: Product, edit out: [[F64; batch_size]; 3]) {
  claim every k in 0..@count {
    identical(vec3(out[0][k], out[1][k], out[2][k]), product.in_double(@corners(k)))
  }

  each_double(@count, k => {
    n = product.in_double(@corners(k))
    (out[0][k], out[1][k], out[2][k]) = (n.x, n.y, n.z)
  })
}

// These two give what `Scaling.of_single` and `of_double` do, with fewer divisions.
inline fn scale_single(scaling: Scaling, n: Vec3<F32>, squared: F32) -> Vec3<F32> {
  match scaling {
    :other_length => over(n.to_f64(), F64(squared).sqrt())
    :converted => scale_double(:divided, n.to_f64())
    else => scaling.of_single(n, squared)
  }
}

inline fn scale_double(scaling: Scaling, n: Vec3<F64>) -> Vec3<F32> {
  length = (n.x * n.x + n.y * n.y + n.z * n.z).sqrt()
  match scaling {
    :divided => over(n, length)
    :other_length => over(n, F64(F32(length)))
    else => scaling.of_double(n)
  }
}

inline fn over(n: Vec3<F64>, length: F64) -> Vec3<F32> {
  inverse = 1.0 / length
  vec3(
    quotient(n.x, length, inverse),
    quotient(n.y, length, inverse),
    quotient(n.z, length, inverse),
  )
}

// Multiplying by the inverse, and correcting that once, rounds just as dividing does (Markstein).
// Nothing that comes from floats can overflow here, but the length may be infinite.
inline fn quotient(x: F64, length: F64, inverse: F64) -> F32 {
  rough = x * inverse
  refined = (-rough.mul_add(length, -x)).mul_add(inverse, rough)
  F32(if inverse == 0.0 { rough } else { refined })
}

// A batch's normals and their predictions, with the axes in the order of `Recipe.axes`. Past the
// batch's count, the codes are 0.
pub data Corrections { actual: Columns = blank, predicted: Columns = blank, codes: Columns = blank }

pub spec fn Batch.codes(self, recipe: Recipe, k: Int) -> Bits {
  require 0 <= k < batch_size

  codes_for(recipe, @prediction(recipe, k), @normal(k))
}

pub spec fn Batch.is_predicted_by(self, recipe: Recipe) -> Bool {
  every k in 0..@count { @normal(k) == @prediction(recipe, k) }
}

pub spec fn Batch.cost(self, recipe: Recipe) -> Int {
  @cost_of_first(recipe, 0, @count)
    + @cost_of_first(recipe, 1, @count)
    + @cost_of_first(recipe, 2, @count)
}

spec fn Batch.cost_of_first(self, recipe: Recipe, axis: Int, count: Int) -> Int {
  require 0 <= axis < 3, 0 <= count <= batch_size

  claim 0 <= result <= 32 * count
  claim if result == 0 {
    every k in 0..count { @codes(recipe, k)[axis] == 0 }
  }

  range_list(0, count).sum(k => @codes(recipe, k)[axis].bit_width())
}

pub spec fn codes_for(recipe: Recipe, guess: Bits, normal: Bits) -> Bits {
  claim restored(recipe, guess, result) == normal

  if recipe is not :unrounded(_) {
    return [
      correction(normal[0], guess[0]),
      correction(normal[1], guess[1]),
      correction(normal[2], guess[2]),
    ]
  }

  ([x, y, z], turned) = (longest_last(normal, guess), longest_last(guess, guess))
  [
    correction(x, turned[0]),
    correction(y, turned[1]),
    correction(z, from_unit_length(turned[2], x, y)),
  ]
}

// The normal that the decoder makes of a prediction and its corrections.
pub spec fn restored(recipe: Recipe, guess: Bits, codes: Bits) -> Bits {
  if recipe is not :unrounded(_) {
    return [
      corrected(guess[0], codes[0]),
      corrected(guess[1], codes[1]),
      corrected(guess[2], codes[2]),
    ]
  }

  turned = longest_last(guess, guess)
  (x, y) = (corrected(turned[0], codes[0]), corrected(turned[1], codes[1]))
  turned_back([x, y, corrected(from_unit_length(turned[2], x, y), codes[2])], guess)
}

// Does what `Recipe.corrections` does, for each triangle. Returns the number of correction bits.
pub simd fn Batch.correct(self, recipe: Recipe, edit out: Corrections) -> u32 {
  claim every k in 0..@count { at(out.codes, k) == @codes(recipe, k) }
  claim result == @cost(recipe)
  claim if result == 0 and recipe is not :unrounded(_) { @is_predicted_by(recipe) }

  // Every normal survives under every recipe, however meaningless it is.
  claim every k in 0..@count {
    restored(recipe, @prediction(recipe, k), at(out.codes, k)) == @normal(k)
  }

  simd512.enable()
  @predict(recipe, edit out.predicted)
  if recipe is :unrounded(_) {
    each_lane(@count, k => {
      invariant every j in 0..min(k, @count) { is_ready(out, j, @codes(recipe, j)) }
      invariant every j in k..@count { at(out.predicted, j) == @prediction(recipe, j) }

      guess = at(out.predicted, k)
      (turned, normal) = (longest_last(guess, guess), longest_last(@normal(k), guess))
      last = from_unit_length(turned[2], normal[0], normal[1])
      put(edit out.predicted, k, [turned[0], turned[1], last])
      put(edit out.actual, k, normal)
    })
  } else {
    each_lane(@count, k => put(edit out.actual, k, @normal(k)))
  }

  prove every j in 0..@count { is_ready(out, j, @codes(recipe, j)) }
  var total = u32(0)
  for axis in 0..3 {
    each_lane(@count, k => {
      invariant every j in 0..min(k, @count) { out.codes[axis][j] == @codes(recipe, j)[axis] }
      invariant every done in 0..axis {
        every j in 0..@count { out.codes[done][j] == @codes(recipe, j)[done] }
      }

      invariant total
        == (if axis > 0 { @cost_of_first(recipe, 0, @count) } else { 0 })
          + (if axis > 1 { @cost_of_first(recipe, 1, @count) } else { 0 })
          + @cost_of_first(recipe, axis, min(k, @count))

      code = correction(out.actual[axis][k], out.predicted[axis][k])
      out.codes[axis][k] = if u32(k) < u32.wrap(@count) { code } else { 0 }
      total = total +% u32(out.codes[axis][k].bit_width())
    })
  }

  total
}

pub fn Batch.count_bits(self, recipe: Recipe) -> u32 {
  claim result == @cost(recipe)
  claim never panics
  claim terminates

  var corrections = Corrections {}
  @correct(recipe, edit corrections)
}

spec fn is_ready(out: Corrections, k: Int, codes: Bits) -> Bool {
  require 0 <= k < batch_size

  every axis in 0..3 {
    correction(out.actual[axis][k], out.predicted[axis][k]) == codes[axis]
  }
}

// Turns a vector's axes until the last is the one along which `guess`, which is finite, is longest.
pub inline fn longest_last(v: Bits, guess: Bits) -> Bits {
  claim turned_back(result, guess) == v

  (is_x, is_y) = longest(guess)
  [
    pick(is_x, v[1], is_y, v[2], v[0]),
    pick(is_x, v[2], is_y, v[0], v[1]),
    pick(is_x, v[0], is_y, v[1], v[2]),
  ]
}

pub inline fn turned_back(v: Bits, guess: Bits) -> Bits {
  (is_x, is_y) = longest(guess)
  [
    pick(is_x, v[2], is_y, v[1], v[0]),
    pick(is_x, v[0], is_y, v[2], v[1]),
    pick(is_x, v[1], is_y, v[0], v[2]),
  ]
}

inline fn longest(v: Bits) -> (Bool, Bool) {
  (x, y, z) = (magnitude(v[0]), magnitude(v[1]), magnitude(v[2]))
  (x > max(y, z), y > z)
}

inline fn pick(is_x: Bool, for_x: u32, is_y: Bool, for_y: u32, for_z: u32) -> u32 {
  other = if is_y { for_y } else { for_z }
  if is_x { for_x } else { other }
}

// A float's bits without its sign. They're in the same order as the floats, with NaNs at the top.
pub inline fn magnitude(bits: u32) -> u32 { bits & 0x7fff_ffff }
