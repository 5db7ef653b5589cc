// Last-bit differences between floats, and other helpers for predicting them.
import vectors { Axis, Vec3 }
import ./models { add_difference, difference }

const sign_bit: u32 = 1 << 31

// Returns a code for how many floats lie between a prediction and the actual value. Both are given
// as bits. It's 0 for an exact prediction, and 1 or 2 for one that's off in its last bit.
pub inline fn correction(actual: u32, predicted: u32) -> u32 {
  claim corrected(predicted, result) == actual
  claim (result == 0) == (actual == predicted)

  difference(to_rank(actual), to_rank(predicted))
}

pub inline fn corrected(predicted: u32, code: u32) -> u32 {
  from_rank(add_difference(to_rank(predicted), code))
}

// Processors differ in the bits of the NaNs that they make, so no prediction may be a NaN that was
// computed. Otherwise a file might not open on another machine.
pub inline fn bits_if_finite(value: F32, otherwise: u32) -> u32 {
  if value.is_finite() { value.bits() } else { otherwise }
}

// The biased exponent, which is 127 for 1.0.
pub inline fn exponent(bits: u32) -> u8 { u8.wrap(bits >> 23) }

// Returns the axes in an order that ends with the one along which `v` is longest.
pub inline fn longest_last(v: Vec3<F64>) -> [Axis; 3] {
  (x, y, z) = (v.x.abs(), v.y.abs(), v.z.abs())
  if x > y and x > z { [1, 2, 0] } else if y > z { [2, 0, 1] } else { [0, 1, 2] }
}

// Numbers the floats in ascending order, with -0 just below 0 and the NaNs at both ends.
inline fn to_rank(bits: u32) -> u32 {
  claim from_rank(result) == bits by bits

  bits ^ (u32.wrap(i32.wrap(bits) >> 31) | sign_bit)
}

inline fn from_rank(rank: u32) -> u32 { rank ^ (u32.wrap(i32.wrap(~rank) >> 31) | sign_bit) }
