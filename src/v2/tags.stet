// Codes the two bytes that end each record of a run. They're nearly always all the same.
//
//   2 bytes  the first tag
//   if any differs from the one before it:
//     how many do, as a varint
//     how many tags stay the same before each of those, as Rice codes
//     their high bytes and then their low bytes, as symbols
import cursor
import leb128
import ../damage { Damage }
import ../records { record_size, tag_start }
import ./rice
import ./symbols

pub fn encode(triangles: [u8]) -> List<u8> {
  var before = triangles.load_le16(tag_start), stream = List<u8>()
  stream.put_le16(before)
  count = records.count(triangles)
  var differences = u16(0)
  for index in 0..count { differences |= tag_at(triangles, index) ^ before }
  if differences == 0 { return stream }

  var waits = List.filled(count, u16(0)), changes = 0, last_change = 0
  var highs = List.filled(count, u32(0)), lows = List.filled(count, u32(0))
  for index in 1..count {
    tag = tag_at(triangles, index)
    (waits[changes], highs[changes], lows[changes]) =
      (u16(index - last_change - 1), tag >> 8, tag & 0xff)
    last_change += Int(tag != before) * (index - last_change)
    changes += Int(tag != before)
    before = tag
  }

  leb128.put(edit stream, u64(changes))
  rice.write_numbers(waits[..changes], edit stream)
  symbols.write(highs[..changes], edit stream)
  symbols.write(lows[..changes], edit stream)
  stream
}

// Fills in the tags of the records.
pub fn restore(stream: [u8], edit triangles: [u8]) {
  var input = cursor.new(stream)
  first = input.u16(:little)
  count = records.count(triangles)
  if input.is_at_end() {
    for index in 0..count { triangles.store_le16(index * record_size + tag_start, first) }
    return
  }

  changes = input.varint_size()
  if changes >= count { fail Damage.malformed }
  waits = rice.read_numbers(edit input, changes)
  highs = symbols.read(edit input, changes)
  lows = symbols.read(edit input, changes)
  if not input.is_at_end() { fail Damage.malformed }

  // Each change is marked where it happens, so that no loop's length depends on a wait.
  var flips = List.filled(count, u16(0)), at = 0, tag = first
  for change, wait in waits {
    at += Int(wait) + 1
    if at >= count or highs[change] | lows[change] > 0xff { fail Damage.malformed }
    next = u16((highs[change] << 8) | lows[change])
    (flips[at], tag) = (tag ^ next, next)
  }

  tag = first
  for index, flip in flips {
    tag ^= flip
    triangles.store_le16(index * record_size + tag_start, tag)
  }
}

inline fn tag_at(triangles: [u8], index: Size) -> u16 {
  triangles.load_le16(index * record_size + tag_start)
}
