// Finds the corners that triangles share.
import ./records { Bits }

// Triangle t has the corners 3t, 3t + 1 and 3t + 2. `vertices` gives each corner's index in
// `points`.
pub data Mesh { points: List<Bits>, vertices: List<u32> }

// Stands for no vertex or no corner, in tables where an optional would double the size.
pub const absent = u32.max_value()

// Gives corners the same vertex exactly when their bits match.
pub fn weld(triangles: [u8]) -> Mesh {
  corner_count = 3 * records.count(triangles)

  // The table is at most two thirds full, even if no corner repeats.
  slot_bits = (corner_count + corner_count / 2 + 1).bit_width()
  var slots = List.filled(1 << slot_bits, absent)
  var points = List<Bits>(), vertices = List.filled(corner_count, absent)
  for triangle in 0..records.count(triangles) {
    for place in 0..3 {
      point = records.corner(triangles, triangle, place)
      var slot = Int(hash(point) >> (64 - slot_bits))
      while slots[slot] != absent and points[slots[slot]] != point {
        slot = (slot + 1) & (slots.size - 1)
      }

      if slots[slot] == absent {
        slots[slot] = u32(points.size)
        points.push(point)
      }

      vertices[3 * triangle + place] = slots[slot]
    }
  }

  Mesh { points, vertices }
}

// The high bits of the result depend on every bit of the point.
inline fn hash(point: Bits) -> u64 {
  mixed = ((u64(point[0]) << 32) | u64(point[1])) *% 0x9e37_79b9_7f4a_7c15
  (mixed.rotate_left(32) ^ u64(point[2])) *% 0xd6e8_feb8_6659_fd93
}
