import ./records { Triangle }
import ./samples { OddTriangle, battered, crown, file_of, shuffled, tangle }

fn expect_round_trip(original: [u8], block_size: Size = max_block_size) {
  match encode(original, block_size) {
    some(body) => expect parse(body).decode() == original
    none => expect original.size < 134
  }
}

test "triangles with any bits come back, with any bytes after them" (
  triangles: List<Triangle>,
  tail: List<u8>,
) {
  expect_round_trip(file_of(triangles) + tail)
}

test "a tangle comes back, in blocks of any size" (odd: List<OddTriangle>, block_size: u8) {
  expect_round_trip(file_of(tangle(odd)), Int(block_size) + 1)
}

test "a shuffled crown with holes and faults comes back" (seed: u64) {
  expect_round_trip(file_of(shuffled(battered(crown(4), seed))))
}

test "a file that's cut short anywhere comes back" {
  original = file_of(crown(2))[..240]
  for size in 0..=original.size { expect_round_trip(original[..size]) }
}

test "blocks are made about the same size" {
  body = encode(file_of(crown(3)), block_size: 14) else panic("a crown has triangles")
  expect parse(body).blocks.map(block => block.triangle_count) == [10, 10, 10]
}
