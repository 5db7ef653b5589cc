// A packed file. Its numbers are little-endian, and its checksums are CRC-32C.
//
//   4 bytes   "TRPK"
//   1 byte    the version that brought in the method
//   4 bytes   the checksum of the original file, or for a scan, of its parts
//   1 byte    the method
//   any size  the body: the original file, or what layout.stet or v2/scans.stet makes of it
//   4 bytes   the checksum of all the bytes above
import crc
import ./damage { Damage }
import ./layout { Layout }
import ./records
import ./v2/checking { Mismatch }
import ./v2/shapes { Misfit }
import ./v2/scans { Scan, Sizes }

const magic = "TRPK"
const latest_version = 2
const checksum_size = 4
const body_start = 10

// Version 1 packs a smaller file in a few milliseconds, and a little more tightly.
pub const least_scan_size = 400_000

// A method is written as its position here.
table Method | version: u8 {
  stored     | 1
  triangles  | 1
  scan       | 2
}

data Contents { original_checksum: u32, method: Method, body: [u8] }

// A laboratory may delete its original, so the result is unpacked and compared before it's
// returned.
pub fn pack(original: [u8]) -> List<u8> {
  claim restores(result, original)
  claim result.size <= original.size + 14

  original_checksum = checksum(original)
  packed = match layout.encode(original) {
    some(body) if body.size < original.size =>
      seal(Contents { original_checksum, method: :triangles, body })
    else => seal(Contents { original_checksum, method: :stored, body: original })
  }

  if not restores(packed, original) { panic("the packed file doesn't restore the original") }
  packed
}

// Packs a file of this size as a scan, which is far quicker, or returns none if it isn't one.
// `read` fills a buffer from a place in the file. This too unpacks its result, and fails with
// Mismatch unless that's what a second reading gives.
pub fn pack_scan<E: Copy>(size: Size, read: concurrent fn(Size, edit [u8]) fails E) -> List<u8>? {
  claim if succeeds and result is some(packed) { packed.size <= size }
  claim if succeeds and result is some(packed) { check_scan(packed, size, _) returned _ }

  if size < least_scan_size { return none }
  block = scans.block_size_for((size - records.header_size) / records.record_size)
  packed = seal_scan(size, Sizes { block }, read) catch Misfit(_) { return none }
  if packed.size > size { return none }
  check_scan(packed, size, read)
  packed
}

fn check_scan<E: Copy>(packed: [u8], size: Size, read: concurrent fn(Size, edit [u8]) fails E) {
  claim if succeeds {
    any parts_of(opened) returned parts {
      opened == packed and parts is :scan(scan) and checking.compare(scan, size, _) returned _
    }
  }

  :scan(scan) = (parts_of(packed) catch _ { fail Mismatch.broken }) else fail Mismatch.broken
  checking.compare(scan, size, read)
}

fn seal_scan<E: Copy>(
  size: Size,
  sizes: Sizes,
  read: concurrent fn(Size, edit [u8]) fails E,
) -> List<u8> {
  var packed = start(:scan, 0)
  scans.encode(size, sizes, read, edit packed)
  scan = scans.parse(packed[body_start..]) catch _ { fail Mismatch.broken }
  original_checksum = scan.checksum()
  packed.store_le32(5, original_checksum)
  packed.put_le32(checksum(packed))
  packed
}

pub fn unpack(packed: [u8]) -> List<u8> {
  contents = open(packed)
  original = match contents.method {
    :scan => return contents.scan().decode()
    :stored => copy contents.body
    :triangles => layout.parse(contents.body).decode()
  }

  if checksum(original) != contents.original_checksum { fail Damage.wrong_result }
  original
}

// Fails wherever `unpack` would, but never holds the whole of a scan.
pub fn verify(packed: [u8]) {
  if parts_of(packed) is :scan(scan) {
    scan.restore((_, _) => {})
  } else {
    _ = unpack(packed)
  }
}

pub type Parts = stored | triangles(Layout) | scan(Scan)

// Finds the parts of a packed file, without decoding them.
pub fn parts_of(packed: [u8]) -> Parts {
  contents = open(packed)
  match contents.method {
    :stored => :stored
    :triangles => :triangles(layout.parse(contents.body))
    :scan => :scan(contents.scan())
  }
}

fn Contents.scan(self) -> Scan {
  scan = scans.parse(@body)
  if scan.checksum() != @original_checksum { fail Damage.wrong_result }
  scan
}

pub fn restores(packed: [u8], original: [u8]) -> Bool {
  restored = unpack(packed) catch _ { return false }
  restored == original
}

fn checksum(bytes: [u8]) -> u32 { crc.crc32c(0, bytes) }

fn start(method: Method, original_checksum: u32) -> List<u8> {
  var packed = copy magic.bytes
  packed.push(method.version)
  packed.put_le32(original_checksum)
  packed.push(u8(method))
  packed
}

fn seal(contents: Contents) -> List<u8> {
  var packed = start(contents.method, contents.original_checksum)
  packed.extend(contents.body)
  packed.put_le32(checksum(packed))
  packed
}

// The checksum is tested first, so that accidental damage never reaches a decoder.
fn open(packed: [u8]) -> Contents {
  if not packed.starts_with(magic) { fail Damage.not_packed }
  end = packed.size - checksum_size
  if end < body_start or packed.load_le32(end) != checksum(packed[..end]) {
    fail Damage.bad_checksum
  }

  if not (1 <= packed[4] <= latest_version) { fail Damage.wrong_version }
  method = Method.all.get(packed[9]) else fail Damage.malformed
  if method.version != packed[4] { fail Damage.malformed }
  Contents { original_checksum: packed.load_le32(5), method, body: packed[body_start..end] }
}
