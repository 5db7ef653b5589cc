// Gives altered bytes a checksum that matches, as a forger would.
fn resealed(take packed: List<u8>) -> List<u8> {
  end = packed.size - checksum_size
  packed.store_le32(end, checksum(packed[..end]))
  packed
}

test "any bytes come back as they were" (original: List<u8>) {
  expect unpack(pack(original)) == original
}

test "a flipped bit is refused, wherever it is" {
  packed = pack("a crown")
  for bit in 0..8 * packed.size {
    var damaged = copy packed
    damaged[bit / 8] ^= u8(1) << (bit % 8)
    expect unpack(damaged) fails :not_packed | :bad_checksum
  }
}

test "a file that's cut short or added to is refused" {
  packed = pack("a crown")
  for size in 0..magic.size { expect unpack(packed[..size]) fails :not_packed }
  for size in magic.size..packed.size { expect unpack(packed[..size]) fails :bad_checksum }
  expect unpack(packed + [0]) fails :bad_checksum
}

test "each field is checked, even under a checksum that matches" {
  expect unpack(forged(4)) fails :wrong_version
  expect unpack(forged(5)) fails :wrong_result
  expect unpack(forged(9)) fails :malformed
}

fn forged(at: Int) -> List<u8> {
  var packed = pack("a crown")
  packed[at] ^= 0x80
  resealed(packed)
}
