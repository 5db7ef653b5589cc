import random
import ./samples { battered, crown, file_of, shuffled }

// Gives altered bytes a checksum that matches, as a forger would.
fn resealed(take packed: List<u8>) -> List<u8> {
  end = packed.size - checksum_size
  packed.store_le32(end, checksum(packed[..end]))
  packed
}

test "any bytes come back as they were" (original: List<u8>) {
  expect unpack(pack(original)) == original
}

test "a flipped bit is refused, wherever it is" {
  packed = pack("a crown")
  for bit in 0..8 * packed.size {
    var damaged = copy packed
    damaged[bit / 8] ^= u8(1) << (bit % 8)
    expect unpack(damaged) fails :not_packed | :bad_checksum
  }
}

test "a file that's cut short or added to is refused" {
  packed = pack("a crown")
  for size in 0..magic.size { expect unpack(packed[..size]) fails :not_packed }
  for size in magic.size..packed.size { expect unpack(packed[..size]) fails :bad_checksum }
  expect unpack(packed + [0]) fails :bad_checksum
}

test "each field is checked, even under a checksum that matches" {
  expect unpack(forged(4)) fails :wrong_version
  expect unpack(forged(5)) fails :wrong_result
  expect unpack(forged(9)) fails :malformed
}

fn forged(at: Int) -> List<u8> {
  var packed = pack("a crown")
  packed[at] ^= 0x80
  resealed(packed)
}

test "a crown shrinks many times over, even if it's shuffled" {
  triangles = crown(30)
  original = file_of(triangles)
  expect 12 * pack(original).size < original.size
  expect 7 * pack(file_of(shuffled(triangles))).size < original.size
}

test "noise is stored as it is" {
  var rng = random.new(4)
  noise = rng.bytes(2_000)
  expect pack(noise).size == noise.size + 14
}

// This has every kind of step, route and correction.
fn varied_file() -> List<u8> {
  var triangles = battered(crown(4), 1) + shuffled(crown(3))
  triangles[5].tag = 0x1234
  file_of(triangles) + "tail".bytes
}

const varied: List<u8> = varied_file()

test "a file that's forged in many places never crashes the decoder or gives a wrong result" (
  changes: List<(u16, u8)>,
) {
  var packed = pack(varied)
  for (at, byte) in changes { packed[Int(at) % packed.size] = byte }
  restored = unpack(resealed(packed)) catch _ { return }
  expect restored == varied
}

test "a forged bit is refused, in whichever byte it is" {
  set_time_limit(120s)
  packed = pack(varied)
  for at in 0..packed.size - checksum_size {
    var forgery = copy packed
    forgery[at] ^= u8(1) << (at % 8)
    expect unpack(resealed(forgery)) fails :not_packed | :wrong_version | :malformed | :wrong_result
  }
}

// This was packed by version 1, and must never be packed again. It holds a run of a flat grid, a
// half-shuffled crown with holes and unrounded normals, some NaNs, and four bytes at the end.
const version1: [u8] = embed "golden/version1.trp"

test "a file that version 1 packed still opens" {
  original = unpack(version1)
  expect original.size == 1_656_688 and crc.crc32(0, original) == 0xdd3e_e2f5
}

test "the check that pack makes rejects a wrong or unreadable result" {
  packed = pack("a crown")
  expect restores(packed, "a crown")
  expect not restores(packed, "a clown") and not restores(packed[1..], "a crown")
}

// These were packed by version 2, and must never be packed again. The first two hold a small crown
// in five blocks, each with its own recipe, and with NaNs, meaningless normals and colors. The
// shuffled one has four cells. The third is a flat grid, in a block of two runs.
const swept: [u8] = embed "golden/version2_swept.trp"
const dealt: [u8] = embed "golden/version2_shuffled.trp"
const grid: [u8] = embed "golden/version2_grid.trp"

test "files that version 2 packed still open" {
  for (packed, size, expected) in [
    (swept, 73_838, 0x43f4_fc5b),
    (dealt, 73_834, 0xaf08_0d13),
    (grid, 225_084, 0xed84_0367),
  ] {
    original = unpack(packed)
    expect original.size == size and crc.crc32(0, original) == expected
  }
}

// Some bits only pad a stream, so a forgery needn't be refused.
fn expect_harmless(forgery: List<u8>, original: [u8]) {
  restored = unpack(resealed(forgery)) catch _ { return }
  expect restored == original
}

test "a scan that's forged in many places never crashes the decoder or gives a wrong result" (
  is_shuffled: Bool,
  changes: List<(u16, u8)>,
) {
  var packed = copy if is_shuffled { dealt } else { swept }
  original = unpack(packed)
  for (at, byte) in changes { packed[Int(at) % packed.size] = byte }
  expect_harmless(packed, original)
}

test "a scan with a forged byte never crashes the decoder or gives a wrong result, wherever it is" {
  set_time_limit(120s)
  var triangles = each(battered(crown(4), 1), shuffled(battered(crown(4), 1)))
  triangles[5].tag = 0x1234
  triangles[9].normal = [1, 2, 3]
  original = file_of(triangles)
  packed = seal_scan(original.size, Sizes { block: 40, cell: 40 }, (at, edit part) => {
    part.copy_from(original[at..][..part.size])
  })

  expect unpack(packed) == original
  is_one_bit = each(true, false)
  for at in 0..packed.size - checksum_size {
    var forgery = copy packed
    forgery[at] ^= if is_one_bit { u8(1) << (at % 8) } else { 0xff }
    expect_harmless(forgery, original)
  }
}
