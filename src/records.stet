// The laboratory's format: a header, and then a record for each triangle. All of it is
// little-endian.
//
//   12 bytes  the normal, as three 32-bit floats
//   36 bytes  three corners, each as three 32-bit floats
//    2 bytes  a tag, which some programs use for a color
import vectors { Vec3, vec3 }

pub const header_size = 84
pub const record_size = 50
pub const corners_start = 12
pub const corners_size = 36
pub const tag_start = 48

// The header ends with a count of the triangles. A larger number there, as in a text, is no count.
const count_start = 80
const max_count = 100_000_000

// The bits of x, y and z. Floats are kept as bits, because == on floats takes -0 for 0, and
// because arithmetic may alter a NaN.
pub type Bits = [u32; 3]

// Which of a triangle's three corners.
pub type CornerNumber = Int where 0 <= it < 3

pub data Triangle { normal: Bits, corners: [Bits; 3], tag: u16 }

pub inline fn count(records: [u8]) -> Size { records.size / record_size }

pub inline fn corner(records: [u8], index: Size, place: CornerNumber) -> Bits {
  load_bits(records, index * record_size + corners_start + 12 * place)
}

pub inline fn load(records: [u8], index: Size) -> Triangle {
  record = records[index * record_size..][..record_size]
  Triangle {
    normal: load_bits(record, 0),
    corners: [corner(record, 0, 0), corner(record, 0, 1), corner(record, 0, 2)],
    tag: record.load_le16(tag_start),
  }
}

pub inline fn store(edit records: [u8], index: Size, triangle: Triangle) {
  edit record = records[index * record_size..][..record_size]
  store_bits(edit record, 0, triangle.normal)
  for place in 0..3 {
    store_bits(edit record, corners_start + 12 * place, triangle.corners[place])
  }

  record.store_le16(tag_start, triangle.tag)
}

pub inline fn to_floats(bits: Bits) -> Vec3<F32> {
  vec3(F32.from_bits(bits[0]), F32.from_bits(bits[1]), F32.from_bits(bits[2]))
}

pub inline fn to_bits(v: Vec3<F32>) -> Bits { [v.x.bits(), v.y.bits(), v.z.bits()] }

pub type Incomplete = no_header | too_few(found: Size, stated: u32)

pub Incomplete is Shown {
  fn text(self) -> LogLine {
    detail: LogLine = match self {
      :no_header => "it's shorter than the {header_size} bytes of a header"
      :too_few(found, stated) => "it has {found} of the {stated} triangles in its header's count"
    }

    "it's incomplete: {detail}. To pack it anyway, use --as-is"
  }
}

// Whether a file that starts so, and has this size, has a header and all the triangles in its
// count.
pub spec fn is_complete(start: [u8], size: Int) -> Bool {
  start.le32(80) is some(stated)
    and size >= 84
    and (stated > 100_000_000 or size >= 84 + 50 * stated)
}

// `start` is the file's header, or all of the file.
pub fn check_complete(start: [u8], size: Size) {
  require start.size <= size

  claim succeeds == is_complete(start, size)

  stated = start.le32(count_start) else fail Incomplete.no_header
  found = (size - header_size) / record_size
  if found < stated <= max_count { fail Incomplete.too_few(found, stated) }
}

inline fn load_bits(bytes: [u8], at: Int) -> Bits {
  [bytes.load_le32(at), bytes.load_le32(at + 4), bytes.load_le32(at + 8)]
}

inline fn store_bits(edit bytes: [u8], at: Int, bits: Bits) {
  for axis in 0..3 { bytes.store_le32(at + 4 * axis, bits[axis]) }
}
