// Adaptive codes for small symbols and for 32-bit numbers, built on the range coder's bits.
import ./range_coder { Decoder, Encoder, Odds }

// The odds of each of `count` symbols, as a binary tree whose root is node 1. `count` is a power of
// two.
pub type Symbols<count> { nodes: [Odds; count] }

pub fn Symbols.new<count>() -> Symbols<count> { Symbols { nodes: [Odds(); count] } }

pub inline fn Symbols.write(edit self, edit encoder: Encoder, symbol: Int) {
  require 0 <= symbol < count

  leaf = count + symbol
  for below in reverse 0..(count - 1).bit_width() {
    encoder.bit(edit @nodes[leaf >> (below + 1)], (leaf >> below) & 1 == 1)
  }
}

pub inline fn Symbols.read(edit self, edit decoder: Decoder) -> Int {
  var node = 1
  for _ in 0..(count - 1).bit_width() { node = 2 * node + Int(decoder.bit(edit @nodes[node])) }
  node - count
}

// A code for numbers of a roughly known size. It learns how many bits they have, and the bit after
// the leading 1. The other bits are taken to be noise.
pub type Numbers { is_zero: Odds, top_bit: Symbols<32>, second_bit: [Odds; 32] }

pub fn Numbers.new() -> Numbers {
  Numbers { is_zero: Odds(), top_bit: Symbols.new(), second_bit: [Odds(); 32] }
}

pub inline fn Numbers.write(edit self, edit encoder: Encoder, number: u32) {
  encoder.bit(edit @is_zero, number == 0)
  if number == 0 { return }
  top = number.bit_width() - 1
  @top_bit.write(edit encoder, top)
  if top == 0 { return }
  noise_bits = top - 1
  encoder.bit(edit @second_bit[top], (number >> noise_bits) & 1 == 1)
  encoder.uniform(number & ((u32(1) << noise_bits) - 1), 1 << noise_bits)
}

pub inline fn Numbers.read(edit self, edit decoder: Decoder) -> u32 {
  if decoder.bit(edit @is_zero) { return 0 }
  top = @top_bit.read(edit decoder)
  if top == 0 { return 1 }
  noise_bits = top - 1
  head = 2 + u32(decoder.bit(edit @second_bit[top]))
  (head << noise_bits) | decoder.uniform(1 << noise_bits)
}

// Returns a code for `actual` that's small if it's near `expected`: the differences 0, -1, 1, -2…
// have the codes 0, 1, 2, 3… The subtraction wraps, so that every pair of numbers has a code.
pub inline fn difference(actual: u32, expected: u32) -> u32 {
  claim add_difference(expected, result) == actual by bits
  claim (result == 0) == (actual == expected) by bits

  signed = i32.wrap(actual -% expected)
  (u32.wrap(signed) <<% 1) ^ u32.wrap(signed >> 31)
}

pub inline fn add_difference(expected: u32, code: u32) -> u32 {
  expected +% ((code >> 1) ^ (u32(0) -% (code & 1)))
}
