// Finds the corners and edges that triangles share.
import xxh
import ./records { Bits }

// Triangle t has the corners 3t, 3t + 1 and 3t + 2. `vertices` gives each corner's index in
// `points`.
pub data Mesh { points: List<Bits>, vertices: List<u32> }

// Stands for no vertex or no corner, in tables where an optional would double the size.
pub const absent = u32.max_value()

// Gives corners the same vertex exactly when their bits match.
pub fn weld(triangles: [u8]) -> Mesh {
  // Each corner's vertex has that corner's very bits, so no two that differ can share one.
  claim has_corners(result.points, result.vertices, triangles, 3 * records.count(triangles))

  corner_count = 3 * records.count(triangles)

  // With a fixed hash, a file could be made in which every corner collides. The result doesn't
  // depend on the seed.
  seed = xxh.xxh64(triangles)

  // The table is at most two thirds full, even if no corner repeats.
  slot_bits = (corner_count + corner_count / 2 + 1).bit_width()
  var slots = List.filled(1 << slot_bits, absent)
  var points = List<Bits>(), vertices = List.filled(corner_count, absent)
  for triangle in 0..records.count(triangles) {
    for place in 0..3 {
      point = records.corner(triangles, triangle, place)
      var slot = Int(hash(point, seed) >> (64 - slot_bits))
      while slots[slot] != absent and points[slots[slot]] != point {
        slot = (slot + 1) & (slots.size - 1)
      }

      if slots[slot] == absent {
        slots[slot] = u32(points.size)
        points.push(point)
      }

      vertices[3 * triangle + place] = slots[slot]
    }
  }

  Mesh { points, vertices }
}

spec fn has_corners(points: [Bits], vertices: [u32], triangles: [u8], count: Int) -> Bool {
  require count <= 3 * records.count(triangles)

  count <= vertices.size and every corner in 0..count {
    vertices[corner] < points.size
      and points[vertices[corner]] == records.corner(triangles, corner / 3, corner % 3)
  }
}

// The high bits of the result depend on every bit of the point.
inline fn hash(point: Bits, seed: u64) -> u64 {
  mixed = (((u64(point[0]) << 32) | u64(point[1])) ^ seed) *% 0x9e37_79b9_7f4a_7c15
  (mixed.rotate_left(32) ^ u64(point[2])) *% 0xd6e8_feb8_6659_fd93
}

pub inline fn next(corner: u32) -> u32 {
  if corner % 3 == 2 { corner - 2 } else { corner + 1 }
}

pub inline fn previous(corner: u32) -> u32 {
  if corner % 3 == 0 { corner + 2 } else { corner - 1 }
}

// An edge has the number of the corner that it starts from. For each edge, this returns one that
// joins the same two vertices in the other direction, or `absent` if there's none. Where more than
// two triangles meet at an edge, only two of them are paired.
pub fn Mesh.pair_edges(self) -> List<u32> {
  // The edges are grouped by their lower vertex. Neighboring triangles have nearby vertices, so
  // this misses the cache much less than a hash table of edges would.
  var group_ends = List.filled(@points.size, u32(0))
  for edge in 0..u32(@vertices.size) {
    group_ends[min(@vertices[edge], @vertices[next(edge)])] += 1
  }

  var total = u32(0)
  for edit end in group_ends { (end, total) = (total, total + end) }
  var keys = List.filled(@vertices.size, u64(0))
  for edge in 0..u32(@vertices.size) {
    (from, to) = (@vertices[edge], @vertices[next(edge)])
    edit end = group_ends[min(from, to)]
    keys[end] = (u64(max(from, to)) << 33) | (u64(from > to) << 32) | u64(edge)
    end += 1
  }

  var across = List.filled(@vertices.size, absent), start = u32(0)
  for end in group_ends {
    pair_group(edit keys[start..end], edit across)
    start = end
  }

  across
}

// From the top down, a key holds an edge's higher vertex, its direction and its number. So once the
// keys are sorted, two edges that make a pair stand side by side.
inline fn pair_group(edit keys: [u64], edit across: [u32]) {
  keys.sort()
  for i in 1..keys.size {
    if (keys[i - 1] ^ keys[i]) >> 32 == 1 {
      (first, second) = (u32.wrap(keys[i - 1]), u32.wrap(keys[i]))
      across[first] = second
      across[second] = first
    }
  }
}
