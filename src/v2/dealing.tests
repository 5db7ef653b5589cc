import ../records { Triangle }
import ../samples { crown, records_of, shuffled }

// Returns how many triangles each cell gets.
fn expect_dealt_in_order(triangles: [Triangle], depth: Depth) -> List<Int> {
  bytes = records_of(triangles)
  var choices = [u8(0); run_size], read_back = [u8(0); run_size]
  Tree(bytes, depth).choose(bytes, edit choices)
  read_choices(write_choices(choices, triangles.size, depth), triangles.size, depth, edit read_back)
  expect read_back[..triangles.size] == choices[..triangles.size]

  dealt = deal(bytes, choices, depth)
  var wanted = List.filled(1 << depth, List<u8>())
  for index, record in bytes.chunks(record_size) {
    wanted[choices[index]].extend(record[corners_start..][..corners_size])
  }

  for cell, corners in wanted { expect dealt.of_cell(cell) == corners }
  wanted.map(corners => corners.size / corners_size)
}

test "triangles with any bits are each dealt to one cell" (triangles: [Triangle; 9]) {
  _ = expect_dealt_in_order(triangles, each(0, 1, 3))
}

test "a crown is dealt evenly, however deep the tree is" {
  depth = each(2, 8)
  sizes = expect_dealt_in_order(shuffled(crown(30))[..2_560], depth)
  expect sizes.all(size => (size - (2_560 >> depth)).abs() <= 3)
}

test "choices of the wrong length are refused" {
  var choices = [u8(0); run_size]
  expect read_choices([0; 8], 65, 1, edit choices) fails Damage.malformed
}
