// A range coder. It spends a fraction of a bit on a choice that went as expected, and more on a
// surprise. The stream is one long fraction, highest byte first, and each choice narrows the
// interval that the fraction lies in.
import ./damage { Damage }

const odds_bits = 16
const certain = 1 << odds_bits

// The interval is widened by 32 bits whenever it's narrower than this.
const min_range: u64 = 1 << 32

// A new estimate moves quickly, and steadies as it sees more choices.
const steady_after = 63

// The number of values that one uniform choice can have.
pub type Choices = Int where 1 <= it <= 1 << 32

// An estimate of how likely a bit is to be 0, which learns from each bit that it's used for.
pub type Odds { of_zero: u16 = certain / 2, seen: u8 = 0 }

pub fn Odds.new() -> Odds { Odds {} }

inline fn Odds.learn(edit self, bit: Bool) {
  // Neither bit ever becomes impossible to write.
  claim if old @of_zero > 0 { @of_zero > 0 }

  shift = (Int(@seen) + 1).bit_width()
  lower = @of_zero - (@of_zero >> shift)
  higher = @of_zero + ((u16.max_value() - @of_zero) >> shift)
  @of_zero = if bit { lower } else { higher }
  @seen += u8(@seen < steady_after)
}

// The part of a range that stands for a 0.
inline fn Odds.share_of(self, range: u64) -> u64 { (range >> odds_bits) * u64(@of_zero) }

pub type Encoder { output: List<u8> = [], low: u64 = 0, range: u64 = u64.max_value() }

pub fn Encoder.new() -> Encoder { Encoder {} }

pub inline fn Encoder.bit(edit self, edit odds: Odds, bit: Bool) {
  share = odds.share_of(@range)
  odds.learn(bit)
  @narrow(if bit { share } else { 0 }, if bit { @range - share } else { share })
}

// Writes one of `count` values that are all equally likely.
pub inline fn Encoder.uniform(edit self, value: u32, count: Choices) {
  require value < count

  step = @range / u64(count)
  @narrow(step * u64(value), step)
}

pub fn Encoder.finish(take self) -> List<u8> {
  @output.put_be64(@low)
  @output
}

inline fn Encoder.narrow(edit self, start: u64, size: u64) {
  @low = @low +% start
  if @low < start { carry(edit @output) }
  @range = size
  if @range < min_range {
    @output.put_be32(u32(@low >> 32))
    @low = @low <<% 32
    @range <<= 32
  }
}

// Adds 1 to what's been written.
fn carry(edit output: [u8]) {
  for i in reverse 0..output.size {
    output[i] = output[i] +% 1
    if output[i] != 0 { return }
  }
}

// `offset` is how far the stream's fraction is above the start of the interval.
pub type Decoder { rest: [u8], offset: u64, range: u64 = u64.max_value() }

pub fn Decoder.new(stream: [u8]) -> Decoder {
  offset = stream.be64(0) else fail Damage.malformed
  if offset == u64.max_value() { fail Damage.malformed }
  Decoder { rest: stream[8..], offset }
}

pub inline fn Decoder.bit(edit self, edit odds: Odds) -> Bool {
  share = odds.share_of(@range)
  bit = @offset >= share
  odds.learn(bit)
  @narrow(if bit { share } else { 0 }, if bit { @range - share } else { share })
  bit
}

pub inline fn Decoder.uniform(edit self, count: Choices) -> u32 {
  claim if succeeds { result < count }

  step = @range / u64(count)
  value = @offset / step
  if value >= count { fail Damage.malformed }
  @narrow(step * value, step)
  u32(value)
}

// Fails unless the stream ends exactly where its encoder would have ended it.
pub fn Decoder.finish(self) {
  if not @rest.is_empty() or @offset != 0 { fail Damage.malformed }
}

inline fn Decoder.narrow(edit self, start: u64, size: u64) {
  @offset -= start
  @range = size
  if @range < min_range {
    word = @rest.be32(0) else fail Damage.malformed
    @rest = @rest[4..]
    @offset = (@offset << 32) | u64(word)
    @range <<= 32
  }
}
