// Triangles and files for the other tests.
import crc
import math { pi, tau }
import random
import vectors { Vec3, vec3 }
import ./records { Bits, Triangle }

pub fn records_of(triangles: [Triangle]) -> List<u8> {
  var bytes = List.filled(triangles.size * records.record_size, u8(0))
  for index, triangle in triangles { records.store(edit bytes, index, triangle) }
  bytes
}

// A bumpy dome that's open at the bottom. Its vertices are unevenly spaced and its quads are cut
// either way, as in a scan. It has about 4 * rings * rings triangles.
pub fn crown(rings: Int) -> List<Triangle> {
  var rng = random.new(1), points = List<Vec3<F32>>(), triangles = List<Triangle>()
  around = 2 * rings
  for ring in 0..rings {
    for step in 0..around {
      down = (F64(ring + 1) + 0.4 * rng.float()) / F64(rings) * pi / 2.0
      turn = (F64(step) + 0.4 * rng.float()) / F64(around) * tau
      radius = 5.0 + 0.3 * (4.0 * turn).cos() * down.sin()
      direction = vec3(down.sin() * turn.cos(), down.sin() * turn.sin(), down.cos())
      points.push((direction.scale(radius) + vec3(12.0, -3.0, 20.0)).to_f32())
    }
  }

  for step in 0..around {
    triangles.push(facing([vec3(12.0, -3.0, 25.0), points[step], points[(step + 1) % around]]))
  }

  for ring in 0..rings - 1 {
    for step in 0..around {
      (left, right) = (ring * around + step, ring * around + (step + 1) % around)
      quad = [points[left], points[left + around], points[right + around], points[right]]
      first = rng.below(2)
      triangles.push(facing([quad[first], quad[first + 1], quad[first + 2]]))
      triangles.push(facing([quad[first], quad[first + 2], quad[(first + 3) % 4]]))
    }
  }

  triangles
}

// Gives a triangle its normal in the commonest way, all in single precision.
fn facing(corners: [Vec3<F32>; 3]) -> Triangle {
  [a, b, c] = corners
  n = (b - a).cross(c - a)
  length = (n.x * n.x + n.y * n.y + n.z * n.z).sqrt()
  Triangle {
    normal: records.to_bits(vec3(n.x / length, n.y / length, n.z / length)),
    corners: [records.to_bits(a), records.to_bits(b), records.to_bits(c)],
    tag: 0,
  }
}

// A sloping plane, cut into triangles. Each vertex is moved within the plane by up to `jitter`.
pub fn slope(jitter: Int) -> List<Triangle> {
  var triangles = List<Triangle>()
  for row in 0..30 {
    for column in 0..30 {
      [a, b, c, d] = [(0, 0), (1, 0), (1, 1), (0, 1)].map(((right, up)) => {
        (i, j) = (column + right, row + up)
        x = 4096 * i + (7919 * i * i + 104_729 * j) % jitter
        y = 4096 * j + (6007 * j * j + 130_363 * i) % jitter
        records.to_bits(vec3(F32(9_000_000 + x), F32(9_000_000 + y), F32(9_000_000 + (x + y) / 2)))
      }) else panic("a quad has four corners")

      for corners in [[a, b, c], [a, c, d]] {
        triangles.push(Triangle { normal: [0; 3], corners, tag: 0 })
      }
    }
  }

  triangles
}

// Each axis has a scale of its own, so one component of a product can be too small for a float to
// hold well, while its length is ordinary. Along some axes, the corners don't differ at all.
pub fn lopsided(count: Size, seed: u64) -> List<Triangle> {
  var rng = random.new(seed)
  List.filled_by(count, _ => {
    var corners = [[u32(0); 3]; 3]
    for axis in 0..3 {
      base = u32(rng.below(1 << 23)) | (u32(rng.below(255)) << 23) | (u32(rng.below(2)) << 31)
      reach = 1 << rng.below(28)
      for edit corner in corners { corner[axis] = base +% u32(rng.below(reach)) }
    }

    Triangle { normal: [0; 3], corners, tag: 0 }
  })
}

// With so few points, generated triangles often repeat, collapse or crowd around one edge.
pub table OddPoint | bits: Bits {
  zero             | [0, 0, 0]
  negative_zero    | [0, 0, 0x8000_0000]
  one              | [0x3f80_0000, 0, 0]
  just_over_one    | [0x3f80_0001, 0, 0]
  ordinary         | [0x4020_0000, 0xc0a1_2345, 0x3e00_0000]
  extremes         | [0x7f7f_ffff, 0x0000_0001, 0xff80_0000]
  nan              | [0x7fc0_0000, 0xffc0_0000, 0x7f80_0001]
  other_nan        | [0x7fc0_0001, 0xffc0_0000, 0x7f80_0001]
}

pub data OddTriangle { normal: OddPoint, corners: [OddPoint; 3], tag: u16 }

pub fn tangle(odd: [OddTriangle]) -> List<Triangle> {
  odd.map(triangle => {
    [a, b, c] = triangle.corners
    Triangle { normal: triangle.normal.bits, corners: [a.bits, b.bits, c.bits], tag: triangle.tag }
  })
}

// The same triangles in a random order, each starting at a random corner.
pub fn shuffled(take triangles: List<Triangle>) -> List<Triangle> {
  var rng = random.new(2)
  rng.shuffle(edit triangles)
  for edit triangle in triangles { triangle.corners.rotate_left(rng.below(3)) }
  triangles
}

// The same triangles, with some left out, some repeated and some turned over.
pub fn battered(triangles: [Triangle], seed: u64) -> List<Triangle> {
  var rng = random.new(seed), result = List<Triangle>()
  for triangle in triangles {
    [a, b, c] = triangle.corners
    match rng.below(16) {
      0 => {}
      1 => result.extend([triangle, triangle])
      2 => result.push(Triangle { ..triangle, corners: [a, c, b] })
      3 => result.extend([triangle, Triangle { ..triangle, corners: [b, a, a] }])
      else => result.push(triangle)
    }
  }

  result
}

pub fn file_of(triangles: [Triangle]) -> List<u8> {
  var header = "a crown".pad_end(80).into_bytes()
  header.put_le32(u32(triangles.size))
  header + records_of(triangles)
}

pub const small: List<u8> = file_of(crown(3))

// This is just large enough to be packed as a scan.
pub const scan: List<u8> = file_of(crown(45))

pub const packed_scan: [u8] = embed "golden/version2_swept.trp"

// Damages a packed file so that only decoding it can tell.
pub fn forged(take packed: List<u8>) -> List<u8> {
  end = packed.size - 4
  packed[end - 100] ^= 1
  packed.store_le32(end, crc.crc32c(0, packed[..end]))
  packed
}

// Two triangles' worth of digits.
pub fn digits(ten: Str) -> List<u8> {
  concat(["crown".pad_end(80), u32(2).le_bytes(), ten.repeat(10)])
}

// No two of its pieces are alike.
pub fn photograph(size: Size) -> List<u8> { List.filled_by(size, at => u8(at % 251)) }

// What an output may give its group and others, if its input has this mode.
pub fn allowed(mode: Int, is_same_group: Bool) -> Int {
  (group, others) = (mode / 8 % 8, mode % 8)
  if is_same_group { 8 * group + others } else { 9 * (group & others) }
}
