// Codes which vertices a run's triangles use, where they come in strips.
//
// A strip joins a row of new vertices to an earlier row. So each corner is nearly always near the
// first unused vertex, or near the lowest vertex of the triangle before, and four bits say where:
//
//   0 to 7    from 5 below the first unused vertex to 2 above it
//   8 to 14   from 3 below the lowest vertex of the triangle before to 3 above it
//   15        somewhere else: a stray
//
// Two triangles make a pattern of 24 bits, and a scan has only a few patterns.
//
//   the patterns, as symbols
//   how many strays there are, as a varint
//   how far each is below the first unused vertex, as Rice codes
import cursor
import leb128
import cpu/simd512
import ../damage { Damage }
import ./rice
import ./symbols
import ./vertices { Run, RunCount, margin, max_vertices, run_size }

const near_offset = 5
const far_offset = 11
const stray = 15

const lanes = 32

// Returns the stream, and the number of strays.
pub simd fn encode(run: Run) -> (List<u8>, Size) {
  simd512.enable()
  var halves = [u16(0); run_size]
  for first in 0..run.count by lanes {
    for k in 0..lanes {
      t = margin + first + k
      unused = run.unused[t]
      lowest = min(run.corners[0][t - 1], min(run.corners[1][t - 1], run.corners[2][t - 1]))
      halves[first + k] = place_of(run.corners[0][t], unused, lowest)
        | (place_of(run.corners[1][t], unused, lowest) <<% 4)
        | (place_of(run.corners[2][t], unused, lowest) <<% 8)
    }
  }

  if run.count % 2 == 1 { halves[run.count] = 0 }
  var patterns = List.filled(run.count.ceil_div(2), u32(0))
  for i, edit pattern in patterns {
    pattern = u32(halves[2 * i]) | (u32(halves[2 * i + 1]) << 12)
  }

  var strays = List<u16>()
  for first in 0..run.count by lanes {
    var found = u16(0)
    for k in 0..lanes { found |= stray_marks(halves[first + k]) }
    if found == 0 { continue }
    for t in first..min(first + lanes, run.count) {
      if stray_marks(halves[t]) == 0 { continue }
      for place, lane in run.corners {
        if (halves[t] >> (4 * place)) & 15 == stray {
          strays.push(run.unused[margin + t] - lane[margin + t])
        }
      }
    }
  }

  var stream = List<u8>()
  symbols.write(patterns, edit stream)
  leb128.put(edit stream, u64(strays.size))
  rice.write_numbers(strays, edit stream)
  (stream, strays.size)
}

// The differences wrap, so one comparison tests both ends of a range.
inline fn place_of(vertex: u16, unused: u16, lowest: u16) -> u16 {
  (near, far) = (vertex -% unused +% near_offset, vertex -% lowest +% far_offset)
  elsewhere = if far -% 8 < stray - 8 { far } else { stray }
  if near < 8 { near } else { elsewhere }
}

inline fn stray_marks(half: u16) -> u16 { half & (half >> 1) & (half >> 2) & (half >> 3) & 0x111 }

// `first_new` is the first vertex that no earlier run has.
pub simd fn decode(stream: [u8], count: RunCount, first_new: u16, edit run: Run) {
  var input = cursor.new(stream)
  patterns = symbols.read(edit input, count.ceil_div(2))
  stray_count = input.varint_size()
  if stray_count > 3 * count { fail Damage.malformed }
  strays = rice.read_numbers(edit input, stray_count)
  if not input.is_at_end() { fail Damage.malformed }

  var unused = Int(first_new), lowest = 0, strays_used = 0
  for t in 0..count {
    half = Int(patterns[t / 2]) >> (12 * (t % 2))
    var corners = [0; 3]
    for place in 0..3 {
      code = (half >> (4 * place)) & 15
      corners[place] = code +% if code < 8 { unused -% near_offset } else { lowest -% far_offset }
      if code == stray {
        corners[place] = unused -% (strays.get(strays_used) else fail Damage.malformed)
        strays_used += 1
      }

      run.corners[place][margin + t] = u16.wrap(corners[place])
    }

    run.unused[margin + t] = u16.wrap(unused)
    lowest = min(corners[0], min(corners[1], corners[2]))
    unused = max(unused, max(corners[0], max(corners[1], corners[2])) +% 1)
    if lowest < 1 { fail Damage.malformed }
  }

  if unused >= max_vertices or strays_used != strays.size { fail Damage.malformed }
  run.end(count, u16(unused))
}
