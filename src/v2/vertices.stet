// The vertices of one piece of surface, and the triangles of a run as their numbers.
import ../records { corners_size, corners_start }

// A piece is coded this many triangles at a time, so that all the work on them stays in the cache.
pub const run_size = 1 << 12

// Vertices are numbered from 1 in the order that they're first used. Number 0 is the origin.
pub const max_vertices = 1 << 16

// A point takes 16 bytes, so that one load moves it. Its last four bytes are spare.
pub const point_size = 16

pub const points_size = max_vertices * point_size

pub type Points = List<u8> where it.size == points_size

// Only the pages that get used take any memory.
pub fn new_points() -> Points { List.filled(points_size, 0) }

// There's room for vector code to look a few triangles before and after a run.
pub const margin = 32

pub type Lane = [u16; run_size + 2 * margin]

// Triangle t's corners are in `corners[place][margin + t]`. `unused[margin + t]` is the first
// vertex that no earlier triangle has, and the entry after the last triangle's follows that rule.
pub data Run { count: RunCount = 0, corners: [Lane; 3] = [blank; 3], unused: Lane = blank }

pub type RunCount = Int where 0 <= it <= run_size

const blank: Lane = [0; run_size + 2 * margin]

pub inline fn Run.first_new(self) -> u16 { @unused[margin] }
pub inline fn Run.end_of_new(self) -> u16 { @unused[margin + @count] }

// Ends the run after `count` triangles, and clears what a longer one left just beyond them.
pub inline fn Run.end(edit self, count: RunCount, unused: u16) {
  @count = count
  @unused[margin + count] = unused
  for edit lane in @corners { lane[margin + count] = 0 }
}

const head_bits = 16

// This many triangles are hashed at a time.
const look_ahead = 32

// A file could be made in which every corner collides. So a corner that's this far down a chain
// counts as new, which only costs space.
const max_probes = 24

// Finds repeated corners by hashing their bits. `heads` has the latest vertex with each hash, and a
// point's spare bytes have the one before it.
pub type Welder {
  pub readonly points: Points = new_points(),
  heads: List<u16> = List.filled(1 << head_bits, 0),
  pub readonly unused: u16 = 1,
}

pub fn Welder.new() -> Welder { Welder {} }

pub fn Welder.reset(edit self) {
  if @unused > 1 { @heads.fill(0) }
  @unused = 1
}

pub fn Welder.has_room_for(self, triangle_count: Size) -> Bool {
  @unused + 3 * triangle_count < max_vertices
}

// Numbers the corners of a run of records.
pub simd fn Welder.weld_run(edit self, triangles: [u8], edit run: Run) {
  require records.count(triangles) <= run_size, @has_room_for(records.count(triangles))

  count = records.count(triangles)
  @weld(triangles, records.record_size, corners_start, (t, unused, corners) => {
    run.unused[margin + t] = unused
    for place in 0..3 { run.corners[place][margin + t] = corners[place] }
  })

  run.end(count, @unused)
}

// Numbers the corners of triangles that are given as nothing but those.
pub simd fn Welder.weld_corners(edit self, corners: [u8], edit triangles: [[u16; 3]]) {
  require corners.size == corners_size * triangles.size, @has_room_for(triangles.size)

  @weld(corners, corners_size, 0, (t, _, numbers) => { triangles[t] = numbers })
}

// Each triangle takes `stride` bytes, and has its corners `start` bytes in. `found` is given its
// position, the first vertex that was unused before it, and its vertices.
inline fn Welder.weld(
  edit self,
  triangles: [u8],
  stride: Int,
  start: Int,
  found: fn(Int, u16, [u16; 3]),
) {
  edit points = @points[..points_size]
  edit heads = @heads[..1 << head_bits]
  var unused = @unused, hashes = [u16(0); 3 * look_ahead]
  count = triangles.size / stride
  for first in 0..count by look_ahead {
    part = triangles[first * stride..][..min(look_ahead, count - first) * stride]

    // The heads are fetched beforehand, or each wrong guess at a branch would wait for one.
    for t in 0..min(look_ahead, count - first) {
      corners = part[t * stride + start..][..corners_size]
      for place in 0..3 {
        hashes[3 * t + place] = hash_of(corners[12 * place..][..12])
        heads.prefetch(hashes[3 * t + place])
      }
    }

    for t in 0..min(look_ahead, count - first) {
      (corners, before) = (part[t * stride + start..][..corners_size], unused)
      a = find_or_add(edit points, edit heads, edit unused, hashes[3 * t], corners[..12])
      b = find_or_add(edit points, edit heads, edit unused, hashes[3 * t + 1], corners[12..24])
      c = find_or_add(edit points, edit heads, edit unused, hashes[3 * t + 2], corners[24..])
      found(first + t, before, [a, b, c])
    }
  }

  @unused = unused
}

inline fn hash_of(corner: [u8]) -> u16 {
  mixed = corner.load_le64(0) ^ corner.load_le64(4).rotate_left(21)
  u16((mixed *% 0xd6e8_feb8_6659_fd93) >> (64 - head_bits))
}

inline fn find_or_add(
  edit points: [u8],
  edit heads: [u16],
  edit unused: u16,
  hash: u16,
  corner: [u8],
) -> u16 {
  // A corner is only given a vertex that has its very bits.
  claim points.load_le64(result * point_size) == corner.load_le64(0)
  claim points.load_le32(result * point_size + 8) == corner.load_le32(8)

  // No vertex that's in use is moved.
  claim every at in 0..min(old unused * point_size, points.size) { points[at] == (old points)[at] }

  (xy, z) = (corner.load_le64(0), corner.load_le32(8))
  head = heads[hash]
  var vertex = head, probes = 0
  while vertex != 0 {
    at = Int(vertex) * point_size
    if points.load_le64(at) == xy and points.load_le32(at + 8) == z { return vertex }
    probes += 1
    vertex = if probes < max_probes { points.load_le16(at + 12) } else { 0 }
  }

  added = unused
  points.store_le64(Int(added) * point_size, xy)
  points.store_le64(Int(added) * point_size + 8, u64(z) | (u64(head) << 32))
  heads[hash] = added
  unused += 1
  added
}

// Fills in the corners of a run's records.
pub fn Run.store(self, points: [u8], edit triangles: [u8]) {
  require triangles.size == @count * records.record_size, points.size == points_size

  for t in 0..@count {
    corners = [@corners[0][margin + t], @corners[1][margin + t], @corners[2][margin + t]]
    store_corners(points, corners, edit triangles[t * records.record_size..][..records.record_size])
  }
}

// Each point's spare bytes are written over by the next.
pub inline fn store_corners(points: [u8], corners: [u16; 3], edit record: [u8]) {
  [a, b, c] = corners
  record[corners_start..][..16].copy_from(points[Int(a) * point_size..][..16])
  record[corners_start + 12..][..16].copy_from(points[Int(b) * point_size..][..16])
  record[corners_start + 24..][..12].copy_from(points[Int(c) * point_size..][..12])
}
