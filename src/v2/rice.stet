// Rice codes, in groups of 32. A number's low bits are taken to be noise and written as they are,
// and the rest, its quotient, is written in unary. The quotients have a stream of their own, so
// that they can all be read ahead, a byte at a time.
//
//   the size and the bytes of the quotients: for each, that many 0 bits and then a 1
//   the size and the bytes of the rest: for each group, its level and then its low bits
//
// A number has as many low bits as its group's level is above its own exponent. That suits
// corrections to floats, where the same error takes more bits near 0. Level 0 stands for a group of
// zeros, which has nothing else in either stream.
import cursor { Cursor }
import cpu/simd512
import ../damage { Damage }
import ../floats { exponent }
import ../models { add_difference, difference }
import ./bits { Fields }

pub const group_size = 32

pub type Row = [u32; group_size]
pub type Count = Int where 0 <= it <= group_size
pub type Level = u32 where it < 512

// This quotient says that all 32 bits are written as low ones. Four quotients fit in one field.
const escape: u32 = 13

// Numbers that aren't corrections are given this exponent.
const plain_exponents: Row = [1; group_size]

pub inline fn row_of(item: fn(Int) -> u32) -> Row {
  var row = [u32(0); group_size]
  for k in 0..group_size { row[k] = item(k) }
  row
}

inline fn low_bit_count(level: u32, exponent: u32) -> Int {
  Int((i32.wrap(level) -% i32.wrap(exponent)).clamp(0, 31))
}

inline fn low_mask(count: Int) -> u32 { (u32(1) << count) - 1 }

pub type Writer { quotients: bits.Writer, rest: bits.Writer, level: Level = 0 }

pub fn Writer.new() -> Writer { Writer { quotients: bits.Writer(), rest: bits.Writer() } }

pub fn Writer.add_zeros(edit self) { @add_level(0) }

// Adds the first `count` of the codes. The others have to be 0.
pub simd fn Writer.add(edit self, level: Level, codes: Row, exponents: Row, count: Count) {
  simd512.enable()
  @add_level(level)
  if level == 0 { return }

  (lengths, lows, widths) = split(level, codes, exponents, count)

  // Neighbors are joined in vectors, so that fewer fields have to be added one after another.
  ones = row_of(k => u32(1) << Int((lengths[k] -% 1) & 31))
  @quotients.add_all(joined(pairs_of(ones, lengths)))
  widest = widest_pair(widths)
  if widest == 0 { return }
  pairs = pairs_of(lows, widths)
  if 2 * widest <= bits.max_width {
    @rest.add_all(joined(pairs))
  } else if widest <= bits.max_width {
    @rest.add_all(pairs)
  } else {
    for k in 0..group_size { @rest.add(lows[k], widths[k]) }
  }
}

// Returns the lengths of the codes' quotients in unary, their low bits, and how many those are.
inline fn split(level: Level, codes: Row, exponents: Row, count: Count) -> (Row, Row, Row) {
  var lengths = [u32(0); group_size], lows = [u32(0); group_size], widths = [u32(0); group_size]
  for k in 0..group_size {
    shift = low_bit_count(level, exponents[k])
    is_escaped = codes[k] >> shift >= escape
    lengths[k] = min(codes[k] >> shift, escape) + 1
    lows[k] = if is_escaped { codes[k] } else { codes[k] & low_mask(shift) }
    widths[k] = if u32(k) >= u32(count) { 0 } else if is_escaped { 32 } else { u32(shift) }
  }

  (lengths, lows, widths)
}

const pair_count = group_size / 2

inline fn widest_pair(widths: Row) -> u32 {
  var widest = u32(0)
  for k in 0..pair_count { widest = max(widest, widths[2 * k] +% widths[2 * k + 1]) }
  widest
}

inline fn pairs_of(values: Row, widths: Row) -> Fields<pair_count> {
  var pairs = Fields { values: [u64(0); pair_count], widths: [u64(0); pair_count] }
  for k in 0..pair_count {
    pairs.values[k] = u64(values[2 * k]) | (u64(values[2 * k + 1]) <<% Int(widths[2 * k] & 63))
    pairs.widths[k] = u64(widths[2 * k] +% widths[2 * k + 1])
  }

  pairs
}

inline fn joined(pairs: Fields<pair_count>) -> Fields<8> {
  var quads = Fields { values: [u64(0); 8], widths: [u64(0); 8] }
  for k in 0..8 {
    quads.values[k] =
      pairs.values[2 * k] | (pairs.values[2 * k + 1] <<% Int(pairs.widths[2 * k] & 63))
    quads.widths[k] = pairs.widths[2 * k] +% pairs.widths[2 * k + 1]
  }

  quads
}

// Adds codes that correct the predicted floats to the actual ones, at a level that suits them.
pub inline fn Writer.add_corrections(
  edit self,
  codes: Row,
  actual: Row,
  predicted: Row,
  exponents: Row,
  count: Count,
) {
  var errors = [F32(0); group_size]
  var any_code = u32(0), worst = u32(0)
  for k in 0..group_size {
    error = (F32.from_bits(actual[k]) - F32.from_bits(predicted[k])).abs()
    errors[k] = if codes[k] == 0 { 0.0 } else { error }
    worst = max(worst, errors[k].bits())
    any_code |= codes[k]
  }

  if any_code == 0 {
    @add_zeros()
    return
  }

  // One error that dwarfs the others is better escaped than allowed for.
  total = row_total(errors)
  without_worst = 2.0 * (total - F32.from_bits(worst))
  mean = (if without_worst < total { without_worst } else { total }) / F32(count)

  // A float's last bit is 23 places below its exponent. The factor makes quotients of about 1.
  guess = u32(exponent((1.9 * mean).bits())) + 23
  @add(checked_level(guess, codes, exponents, count), codes, exponents, count)
}

// A well-chosen level takes about one bit for each number beyond its digits and its quotient's 1.
const most_spare_bits = 3 * group_size

// A guess from a group's mean is quick, and nearly always good. But a NaN, or a few wild numbers,
// can make it far too high for the rest. This returns the guess unless it may waste many bits.
inline fn checked_level(guess: Level, codes: Row, exponents: Row, count: Count) -> Level {
  var least = u32(group_size)
  for code in codes { least = least +% u32(code.bit_width()) }
  if bits_at(guess, codes, exponents, count) <= least +% most_spare_bits { return guess }
  search_levels(guess, codes, exponents, count)
}

// The best level is the lowest, or close to one that gives some number a quotient of 1.
simd fn search_levels(guess: Level, codes: Row, exponents: Row, count: Count) -> Level {
  simd512.enable()
  var best =
    min((bits_at(guess, codes, exponents, count), guess), (bits_at(1, codes, exponents, count), 1))
  for k, code in codes {
    if code == 0 { continue }
    level = max(exponents[k] + u32(code.bit_width()) - 1, 1)
    best = min(best, (bits_at(level, codes, exponents, count), level))
  }

  best.1
}

// How many bits `Writer.add` takes for the codes, leaving out the level.
inline fn bits_at(level: Level, codes: Row, exponents: Row, count: Count) -> u32 {
  (lengths, _, widths) = split(level, codes, exponents, count)
  var total = u32(0)
  for k in 0..group_size { total = total +% lengths[k] +% widths[k] }
  total
}

// Adds by halves, so that the additions don't wait for each other.
pub inline fn row_total(row: [F32; group_size]) -> F32 {
  var half = [F32(0); 16], quarter = [F32(0); 8], eighth = [F32(0); 4]
  for k in 0..16 { half[k] = row[k] + row[k + 16] }
  for k in 0..8 { quarter[k] = half[k] + half[k + 8] }
  for k in 0..4 { eighth[k] = quarter[k] + quarter[k + 4] }
  (eighth[0] + eighth[2]) + (eighth[1] + eighth[3])
}

// A level is written as its change, in Elias's gamma code.
inline fn Writer.add_level(edit self, level: Level) {
  number = u64(difference(level, @level)) + 1
  top = number.bit_width() - 1
  @rest.batch(add => add((2 * (number - (u64(1) << top)) + 1) << top, 2 * top + 1))
  @level = level
}

pub fn Writer.finish(self, edit out: List<u8>) {
  cursor.put_length_prefixed(edit out, @quotients.written())
  cursor.put_length_prefixed(edit out, @rest.written())
}

pub type Reader { quotients: List<u8>, used: Size = 0, rest: bits.Reader, level: Level = 0 }

pub fn Reader.new(edit input: Cursor) -> Reader {
  quotients = read_quotients(input.length_prefixed())
  Reader { quotients, rest: bits.Reader(input.length_prefixed()) }
}

// What's needed to read a group's numbers one at a time, where each exponent depends on the numbers
// before. `position` is a bit of `low_bits`.
pub type Group { level: u32, quotients: [u8; group_size], low_bits: [u8], position: Int }

// Starts on the next group. Read it through `group()`, and pass its final position to `close`.
pub inline fn Reader.open(edit self) {
  @read_level()
  if @level > 0 { @used += group_size }
  if @used > @quotients.size { fail Damage.malformed }
}

pub inline fn Reader.group(self) -> Group {
  var quotients = [u8(0); group_size]
  if @level > 0 { quotients.copy_from(@quotients[@used - group_size..@used]) }
  Group { level: @level, quotients, low_bits: @rest.window(), position: @rest.position & 7 }
}

pub inline fn Group.next(edit self, k: Int, exponent: u32) -> u32 {
  low = u32.wrap(bits.peek_at(@low_bits, @position))
  quotient = u32(@quotients[k])
  if quotient >= escape {
    @position += 32
    return low
  }

  shift = low_bit_count(@level, exponent)
  @position += shift
  (quotient <<% shift) | (low & low_mask(shift))
}

pub inline fn Group.position(self) -> Int { @position }

pub inline fn Reader.close(edit self, position: Int) {
  @rest.position = (@rest.position & ~7) + position
}

// Reads a group whose exponents are all known. Codes after the first `count` mean nothing.
pub simd fn Reader.next(edit self, exponents: Row, count: Count, edit codes: Row) {
  simd512.enable()
  @open()
  group = @group()
  var widths = [u32(0); group_size]
  for k in 0..group_size {
    shift = u32(low_bit_count(group.level, exponents[k]))
    widths[k] = if u32(k) >= u32(count) {
      0
    } else if group.quotients[k] >= escape {
      32
    } else {
      shift
    }
  }

  var lows = [u32(0); group_size], position = group.position
  widest = widest_pair(widths)
  if 0 < widest <= bits.max_width {
    var pairs = [u64(0); pair_count], pair_widths = [u32(0); pair_count]
    for k in 0..pair_count { pair_widths[k] = (widths[2 * k] +% widths[2 * k + 1]) & 63 }
    for k in 0..pair_count {
      pairs[k] = bits.peek_at(group.low_bits, position)
      position += pair_widths[k]
    }

    for k in 0..pair_count {
      lows[2 * k] = u32.wrap(pairs[k])
      lows[2 * k + 1] = u32.wrap(pairs[k] >> Int(widths[2 * k] & 63))
    }
  } else if widest > 0 {
    for k in 0..group_size {
      lows[k] = u32.wrap(bits.peek_at(group.low_bits, position))
      position += widths[k]
    }
  }

  for k in 0..group_size {
    shift = Int(widths[k] & 31)
    whole = (u32(group.quotients[k]) <<% shift) | (lows[k] & low_mask(shift))
    codes[k] = if widths[k] == 32 { lows[k] } else { whole }
  }

  @close(position)
}

inline fn Reader.read_level(edit self) {
  ahead = @rest.peek()
  top = ahead.trailing_zeros()
  if top > 10 { fail Damage.malformed }
  number = (u32(1) << top) | (u32.wrap(ahead >> (top + 1)) & low_mask(top))
  @level = Level.of(add_difference(@level, number - 1)) else fail Damage.malformed
  @rest.position += 2 * top + 1
}

pub fn Reader.finish(self) {
  if @used != @quotients.size { fail Damage.malformed }
  @rest.finish()
}

// The quotients that end in one byte of the stream, a byte each, and the zeros that follow them.
data UnaryByte { quotients: u64, count: u8, zeros_after: u8 }

const unary_bytes: List<UnaryByte> = List.filled_by(256, byte => {
  var entry = UnaryByte { quotients: 0, count: 0, zeros_after: 0 }
  for bit in 0..8 {
    if (byte >> bit) & 1 == 0 {
      entry.zeros_after += 1
    } else {
      entry.quotients |= u64(entry.zeros_after) << (8 * Int(entry.count))
      (entry.count, entry.zeros_after) = (entry.count + 1, 0)
    }
  }

  entry
})

// No writer leaves two bytes of zeros in a row, so only the latest counts toward a quotient.
simd fn read_quotients(stream: [u8]) -> List<u8> {
  var quotients = List.filled(stream.sum(byte => byte.count_ones()) + 8, u8(0))
  var count: Size = 0, zeros = u64(0), zeros_before = u64(0)
  for byte in stream {
    entry = unary_bytes[byte]
    quotients.store_le64(count, entry.quotients +% zeros)
    count += entry.count
    zeros = u64(entry.zeros_after) + if byte == 0 { zeros_before } else { 0 }
    zeros_before = u64(entry.zeros_after)
  }

  quotients.truncate(count)
  quotients
}

// Writes numbers that are mostly about as large as their neighbors. Their count isn't written.
pub simd fn write_numbers(numbers: [u16], edit out: List<u8>) {
  simd512.enable()
  var writer = Writer()
  for part in numbers.chunks(group_size) {
    var codes = [u32(0); group_size], total = u32(0)
    if part.size == group_size {
      for k in 0..group_size { codes[k] = part[k] }
    } else {
      for k, number in part { codes[k] = number }
    }

    for code in codes { total += code }
    if total == 0 {
      writer.add_zeros()
    } else {
      // Another low bit pays for itself once the mean quotient is over about 1.5.
      shift = ((Int(total) * group_size / part.size + 14) / 64).bit_width()
      level = checked_level(u32(shift + 1), codes, plain_exponents, part.size)
      writer.add(level, codes, plain_exponents, part.size)
    }
  }

  writer.finish(edit out)
}

pub simd fn read_numbers(edit input: Cursor, count: Size) -> List<u16> {
  simd512.enable()
  var reader = Reader(edit input), numbers = List.filled(count.round_up(group_size), u16(0))
  var codes = [u32(0); group_size], all_bits = u32(0)
  for first in 0..count by group_size {
    reader.next(plain_exponents, min(group_size, count - first), edit codes)
    edit part = numbers[first..][..group_size]
    for k in 0..group_size {
      all_bits |= codes[k]
      part[k] = u16.wrap(codes[k])
    }
  }

  if all_bits > u16.max_value() { fail Damage.malformed }
  reader.finish()
  numbers.truncate(count)
  numbers
}
