import ../records { header_size, record_size }
import ../samples { crown, file_of, shuffled }
import ./scans { Sizes }

fn body_of(original: [u8], block: Size) -> List<u8> {
  var body = List<u8>()
  scans.encode(
    original.size,
    Sizes { block, cell: 100 },
    (at, edit part) => part.copy_from(original[at..][..part.size]),
    edit body,
  )
  body
}

fn compare_with(scan: Scan, original: [u8]) {
  compare(scan, original.size, (at, edit part) => part.copy_from(original[at..][..part.size]))
}

// It has 306 triangles and a tail.
fn small_file(is_shuffled: Bool) -> List<u8> {
  file_of(if is_shuffled { shuffled(crown(9)) } else { crown(9) }) + "tail".bytes
}

test "any byte that differs is found" (is_shuffled: Bool, at: u16) {
  original = small_file(is_shuffled)
  body = body_of(original, 100)
  expect compare_with(scans.parse(body), original) succeeds
  for place in [0, header_size - 1, Int(at) % original.size, original.size - 1] {
    var changed = copy original
    changed[place] ^= 1
    expect compare_with(scans.parse(body), changed) fails Mismatch.different
  }
}

test "a piece that's longer than the buffer is compared to its last byte" {
  original = List.filled_by(2 * buffer_size + 9, at => u8(at % 251))
  var part = copy original[5..]
  flipped = each(none, 0, buffer_size - 1, buffer_size, 2 * buffer_size + 3)
  if flipped is some(at) { part[at] ^= 1 }
  is_same = is_in_original(5, part, (at, edit into) => into.copy_from(original[at..][..into.size]))
  expect is_same == (flipped is none)
}

test "a block with the right triangles and a wrong checksum is found" {
  original = small_file(each(false, true))
  body = body_of(original, 100)
  var scan = scans.parse(body)
  scan.blocks[each(0, 3)].checksum ^= 1
  expect compare_with(scan, original) fails Mismatch.broken
}

test "sound blocks in the wrong places are found" {
  original = small_file(false)
  body = body_of(original, 100)
  var scan = scans.parse(body)
  scan.blocks.swap(1, 2)
  expect compare_with(scan, original) fails Mismatch.different
}

test "a file that's longer or shorter than the scan is found" {
  original = small_file(false)
  body = body_of(original, 100)
  expect compare_with(scans.parse(body), original + [0]) fails Mismatch.broken
  expect compare_with(
    scans.parse(body),
    original[..original.size - record_size],
  ) fails Mismatch.broken
}

test "pieces have to fill the file" {
  first = Piece { start: 0, end: 4, is_same: true }
  second = Piece { start: 4, end: 9, is_same: true }
  third = Piece { start: 9, end: 10, is_same: true }
  expect judge([first, second, third], 10) succeeds
  expect judge([second, third], 10) fails Mismatch.broken
  expect judge([first, third], 10) fails Mismatch.broken
  expect judge([first, second], 10) fails Mismatch.broken
}
