// Deals a shuffled file's triangles into cells of space, each of which fits in a core's cache.
//
// A triangle's cell takes as many bits as are then saved by only placing it among its cell's. They
// are written for 64 triangles at a time, as a word for each bit.
import masks
import cpu/simd
import cpu/simd512
import ../damage { Damage }
import ../records { Bits, corners_size, corners_start, record_size }
import ./batches { Batch, batch_size, each_lane }
import ./vertices { RunCount, run_size }

// There are 2 to the power of this many cells.
pub type Depth = Int where 0 <= it <= 8

// Each triangle's cell, for a run.
pub type Choices = [u8; run_size]

// A binary tree whose root is node 1. A node is a key with an axis in its lowest two bits, and
// triangles with a greater key along that axis go right.
pub type Tree { pub readonly depth: Depth, nodes: [u32; 256] }

// Numbers the places of triangles' centers along an axis, in order.
inline fn key(corners: [Bits; 3], axis: Int) -> u32 {
  [a, b, c] = corners
  (F32.from_bits(a[axis]) + F32.from_bits(b[axis]) + F32.from_bits(c[axis])).ordered_bits()
}

// Halves a sample of records again and again, each time across its widest axis.
pub fn Tree.new(sample: [u8], depth: Depth) -> Tree {
  require records.count(sample) >= 1 << depth

  var tree = Tree { depth, nodes: [0; 256] }
  var centers = List.filled_by(records.count(sample), index => {
    corners = records.load(sample, index).corners
    [key(corners, 0), key(corners, 1), key(corners, 2)]
  })

  tree.split(1, edit centers)
  tree
}

fn Tree.split(edit self, node: Int, edit centers: [[u32; 3]]) {
  if node >= 1 << @depth { return }
  var lows = [u32.max_value(); 3], highs = [u32(0); 3]
  for center in centers {
    for axis in 0..3 {
      (lows[axis], highs[axis]) = (min(lows[axis], center[axis]), max(highs[axis], center[axis]))
    }
  }

  var widths = [F32(0); 3]
  for axis in 0..3 {
    widths[axis] = F32.from_ordered_bits(highs[axis]) - F32.from_ordered_bits(lows[axis])
  }

  [x, y, z] = widths
  axis = if x > y and x > z { 0 } else if y > z { 1 } else { 2 }
  centers.sort_by_int(center => Int(center[axis]))
  half = centers.size / 2
  @nodes[node] = (centers[half][axis] & ~3) | u32(axis)
  @split(2 * node, edit centers[..half])
  @split(2 * node + 1, edit centers[half..])
}

pub simd fn Tree.choose(self, triangles: [u8], edit choices: Choices) {
  require records.count(triangles) <= run_size

  simd512.enable()
  simd.enable_gathers()
  var batch = Batch(), keys = batches.blank, nodes = [u32(0); batch_size]
  for number in 0..batches.count_in(triangles) {
    batch.load(triangles, number)
    each_lane(batch.count, k => {
      corners = batch.corners(k)
      batches.put(edit keys, k, [key(corners, 0), key(corners, 1), key(corners, 2)])
      nodes[k] = 1
    })

    for _ in 0..@depth {
      each_lane(batch.count, k => {
        node = @nodes[Int(nodes[k] & 255)]
        (x, y, z) = (keys[0][k], keys[1][k], keys[2][k])
        y_or_z = if node & 1 == 1 { y } else { z }
        along = if node & 3 == 0 { x } else { y_or_z }
        nodes[k] = (nodes[k] <<% 1) | u32(along >= node)
      })
    }

    first_leaf = u32(1) << @depth
    edit part = choices[number * batch_size..][..batch_size]
    each_lane(batch.count, k => { part[k] = u8.wrap(nodes[k] -% first_leaf) })
  }
}

// The corners of a run's triangles, sorted by cell. A cell's are between two of the `bounds`.
pub type Dealt { corners: List<u8>, bounds: List<Int> }

pub fn Dealt.of_cell(self, cell: Int) -> [u8] { @corners[@bounds[cell]..@bounds[cell + 1]] }

pub simd fn deal(triangles: [u8], choices: Choices, depth: Depth) -> Dealt {
  require records.count(triangles) <= run_size

  count = records.count(triangles)
  var places = [0; 256], bounds: List<Int> = [0], end = 0
  for cell in choices[..count] { places[cell] += corners_size }
  for edit place in places[..1 << depth] {
    (place, end) = (end, end + place)
    bounds.push(end)
  }

  var corners = List.filled(count * corners_size, u8(0))
  for index, cell in choices[..count] {
    corners[places[cell]..][..corners_size].copy_from(
      triangles[index * record_size + corners_start..][..corners_size]
    )
    places[cell] += corners_size
  }

  Dealt { corners, bounds }
}

pub simd fn write_choices(choices: Choices, count: RunCount, depth: Depth) -> List<u8> {
  var stream = List<u8>()
  for first in 0..count by 64 {
    part = choices[first..][..64]
    used = u64.max_value() >> max(first + 64 - count, 0)
    for bit in 0..depth {
      mask = u8(1) << bit
      stream.put_le64(masks.bitmask_x64(k => part[k] & mask != 0) & used)
    }
  }

  stream
}

pub simd fn read_choices(stream: [u8], count: RunCount, depth: Depth, edit choices: Choices) {
  if stream.size != 8 * depth * count.ceil_div(64) { fail Damage.malformed }
  for group in 0..count.ceil_div(64) {
    var part = [u8(0); 64]
    for bit in 0..depth {
      (word, mask) = (stream.load_le64(8 * (group * depth + bit)), u8(1) << bit)
      for k in 0..64 {
        part[k] |= if (word >> k) & 1 == 1 { mask } else { 0 }
      }
    }

    choices[group * 64..][..64].copy_from(part)
  }
}
