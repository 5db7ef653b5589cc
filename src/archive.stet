// A packed file. Its numbers are little-endian, and its checksums are CRC-32C.
//
//   4 bytes   "TRPK"
//   1 byte    the version
//   4 bytes   the checksum of the original file
//   1 byte    the method
//   any size  the body, which is the original file, or its triangles as layout.stet codes them
//   4 bytes   the checksum of all the bytes above
import crc
import ./damage { Damage }
import ./layout { Layout }

const magic = "TRPK"
const version = 1
const checksum_size = 4
const body_start = 10

// A method is written as its position here.
type Method = stored | triangles

data Contents { original_checksum: u32, method: Method, body: [u8] }

// A laboratory may delete its original, so the result is unpacked and compared before it's
// returned.
pub fn pack(original: [u8]) -> List<u8> {
  claim restores(result, original)
  claim result.size <= original.size + 14

  original_checksum = checksum(original)
  packed = match layout.encode(original) {
    some(body) if body.size < original.size =>
      seal(Contents { original_checksum, method: :triangles, body })
    else => seal(Contents { original_checksum, method: :stored, body: original })
  }

  if not restores(packed, original) { panic("the packed file doesn't restore the original") }
  packed
}

pub fn unpack(packed: [u8]) -> List<u8> {
  contents = open(packed)
  original = match contents.method {
    :stored => copy contents.body
    :triangles => layout.parse(contents.body).decode()
  }

  if checksum(original) != contents.original_checksum { fail Damage.wrong_result }
  original
}

// Returns the parts of a packed file without decoding them, or none if it was only stored.
pub fn layout_of(packed: [u8]) -> Layout? {
  contents = open(packed)
  if contents.method is :triangles { layout.parse(contents.body) } else { none }
}

fn restores(packed: [u8], original: [u8]) -> Bool {
  restored = unpack(packed) catch _ { return false }
  restored == original
}

fn checksum(bytes: [u8]) -> u32 { crc.crc32c(0, bytes) }

fn seal(contents: Contents) -> List<u8> {
  var packed = copy magic.bytes
  packed.push(version)
  packed.put_le32(contents.original_checksum)
  packed.push(u8(contents.method))
  packed.extend(contents.body)
  packed.put_le32(checksum(packed))
  packed
}

// The checksum is tested first, so that accidental damage never reaches a decoder.
fn open(packed: [u8]) -> Contents {
  if not packed.starts_with(magic) { fail Damage.not_packed }
  end = packed.size - checksum_size
  if end < body_start or packed.load_le32(end) != checksum(packed[..end]) {
    fail Damage.bad_checksum
  }

  if packed[4] != version { fail Damage.wrong_version }
  method = Method.all.get(packed[9]) else fail Damage.malformed
  Contents { original_checksum: packed.load_le32(5), method, body: packed[body_start..end] }
}
