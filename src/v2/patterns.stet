// Codes which vertices a run's triangles use, where they come in strips.
//
// A strip joins a row of new vertices to an earlier row. So each corner is nearly always near the
// first unused vertex, or near the lowest vertex of the triangle before, and four bits say where:
//
//   0 to 7    from 5 below the first unused vertex to 2 above it
//   8 to 14   from 3 below the lowest vertex of the triangle before to 3 above it
//   15        somewhere else: a stray
//
// Two triangles make a pattern of 24 bits, and a scan has only a few patterns.
//
//   the patterns, as symbols
//   how many strays there are, as a varint
//   how far each is below the first unused vertex, as Rice codes
import cursor
import leb128
import cpu/simd512
import ../damage { Damage }
import ./rice
import ./symbols
import ./vertices { Lane, Run, RunCount, margin, run_size }

const near_offset = 5
const far_offset = 11
const stray = 15

const lanes = 32

// Returns the stream, and the number of strays.
pub simd fn encode(run: Run) -> (List<u8>, Size) {
  simd512.enable()
  var halves = [u16(0); run_size]
  for first in 0..run.count by lanes {
    for k in 0..lanes {
      t = margin + first + k
      unused = run.unused[t]
      lowest = min(run.corners[0][t - 1], min(run.corners[1][t - 1], run.corners[2][t - 1]))
      halves[first + k] = place_of(run.corners[0][t], unused, lowest)
        | (place_of(run.corners[1][t], unused, lowest) <<% 4)
        | (place_of(run.corners[2][t], unused, lowest) <<% 8)
    }
  }

  if run.count % 2 == 1 { halves[run.count] = 0 }
  var patterns = List.filled(run.count.ceil_div(2), u32(0))
  for i, edit pattern in patterns {
    pattern = u32(halves[2 * i]) | (u32(halves[2 * i + 1]) << 12)
  }

  var strays = List<u16>()
  for first in 0..run.count by lanes {
    var found = u16(0)
    for k in 0..lanes { found |= stray_marks(halves[first + k]) }
    if found == 0 { continue }
    for t in first..min(first + lanes, run.count) {
      if stray_marks(halves[t]) == 0 { continue }
      for place, lane in run.corners {
        if (halves[t] >> (4 * place)) & 15 == stray {
          strays.push(run.unused[margin + t] - lane[margin + t])
        }
      }
    }
  }

  var stream = List<u8>()
  symbols.write(patterns, edit stream)
  leb128.put(edit stream, u64(strays.size))
  rice.write_numbers(strays, edit stream)
  (stream, strays.size)
}

// The differences wrap, so one comparison tests both ends of a range.
inline fn place_of(vertex: u16, unused: u16, lowest: u16) -> u16 {
  (near, far) = (vertex -% unused +% near_offset, vertex -% lowest +% far_offset)
  elsewhere = if far -% 8 < stray - 8 { far } else { stray }
  if near < 8 { near } else { elsewhere }
}

inline fn stray_marks(half: u16) -> u16 { half & (half >> 1) & (half >> 2) & (half >> 3) & 0x111 }

// `first_new` is the first vertex that no earlier run has.
pub simd fn decode(stream: [u8], count: RunCount, first_new: u16, edit run: Run) {
  simd512.enable()
  var input = cursor.new(stream)
  patterns = symbols.read(edit input, count.ceil_div(2))
  stray_count = input.varint_size()
  if stray_count > 3 * count { fail Damage.malformed }
  strays = rice.read_numbers(edit input, stray_count)
  if not input.is_at_end() { fail Damage.malformed }

  // Only `follow` has to take the triangles one at a time, so all else is done before or after it.
  var halves = [u16(0); run_size], lowests = [u16(0); run_size], placed = List<Placed>()
  for i, pattern in patterns {
    (halves[2 * i], halves[2 * i + 1]) = (u16.wrap(pattern & 0xfff), u16.wrap(pattern >> 12))
  }

  unused = follow(halves, count, first_new, strays, edit run.unused, edit lowests, edit placed)
  for first in 0..count by lanes {
    for place in 0..3 {
      for k in 0..lanes {
        t = first + k
        code = (halves[t] >> (4 * place)) & 15
        (near, far) = (run.unused[margin + t] -% near_offset, lowests[t] -% far_offset)
        run.corners[place][margin + t] = code +% if code < 8 { near } else { far }
      }
    }
  }

  for Placed { triangle, place, vertex } in placed {
    run.corners[place][margin + triangle] = vertex
  }

  for lane in run.corners {
    var highest = u16(0)
    for vertex in lane[margin..][..count] { highest = max(highest, vertex -% 1) }
    if count > 0 and Int(highest) + 1 >= unused { fail Damage.malformed }
  }

  run.end(count, unused)
}

// A stray, and the corner that it's for.
data Placed { triangle: Int, place: Int, vertex: u16 }

// This is further from any vertex than a near or a far one is.
const nowhere: i32 = 1 << 20

// Works out, for each triangle, the first unused vertex and the lowest of the triangle before.
// Returns the first vertex that's unused after them all.
simd fn follow(
  halves: [u16; run_size],
  count: RunCount,
  first_new: u16,
  strays: [u16],
  edit unuseds: Lane,
  edit lowests: [u16; run_size],
  edit placed: List<Placed>,
) -> u16 {
  simd512.enable()
  var unused = i32(first_new), lowest = i32(0)
  var new_counts = [i32(0); lanes], least_nears = [i32(0); lanes], least_fars = [i32(0); lanes]
  for first in 0..count by lanes {
    var marks = u16(0)
    for k in 0..lanes {
      var highest = i32(0), least_near = nowhere, least_far = nowhere
      for place in 0..3 {
        code = i32((halves[first + k] >> (4 * place)) & 15)
        highest = max(highest, if code < 8 { code - near_offset + 1 } else { 0 })
        least_near = min(least_near, if code < 8 { code - near_offset } else { nowhere })
        least_far =
          min(least_far, if (code >= 8) & (code < stray) { code - far_offset } else { nowhere })
      }

      (new_counts[k], least_nears[k], least_fars[k]) = (highest, least_near, least_far)
    }

    for k in 0..lanes { marks |= stray_marks(halves[first + k]) }
    for k in 0..min(lanes, count - first) {
      t = first + k
      (unuseds[margin + t], lowests[t]) = (u16.wrap(unused), u16.wrap(lowest))
      lowest = min(unused +% least_nears[k], lowest +% least_fars[k])
      if marks != 0 and stray_marks(halves[t]) != 0 {
        for place in 0..3 {
          if (halves[t] >> (4 * place)) & 15 != stray { continue }
          vertex = u16.wrap(unused) -% (strays.get(placed.size) else fail Damage.malformed)
          placed.push(Placed { triangle: t, place, vertex })
          lowest = min(lowest, i32(vertex))
        }
      }

      unused = unused +% new_counts[k]
    }
  }

  if placed.size != strays.size { fail Damage.malformed }
  u16.of(unused) else fail Damage.malformed
}
