import tasks
import ../samples { battered, crown, file_of, shuffled }
import ./shapes { Misfit }
import ./vertices

fn body_of(original: [u8], sizes: Sizes = Sizes { block: max_block_size }) -> List<u8> {
  var body = List<u8>()
  encode(
    original.size,
    sizes,
    (at, edit part) => part.copy_from(original[at..][..part.size]),
    edit body,
  )
  body
}

locked type Pieces { written: List<(Size, List<u8>)> = [] }

fn Pieces.add(edit self, at: Size, part: [u8]) { @written.push((at, copy part)) }
fn Pieces.joined(self) -> List<u8> { @written.sorted().flat_map(piece => copy piece.1) }

locked port Output = Pieces { add, joined }

// Returns how many times smaller the file is.
fn expect_round_trip(original: [u8], sizes: Sizes = Sizes { block: max_block_size }) -> F64 {
  body = body_of(original, sizes)
  scan = parse(body)
  expect scan.decode() == original
  with Output = Pieces {} {
    scan.restore((at, part) => Output.add(at, part))
    expect Output.joined() == original
  }

  with Output = Pieces {} {
    scan.restore_while((at, part) => Output.add(at, part), () => { _ = tasks.sleep(1ms) })
    expect Output.joined() == original
  }

  F64(original.size) / F64(body.size)
}

test "a crown comes back in blocks of any size, with any bytes after it" (
  tail: [u8; 49],
  size: u8,
) {
  _ = expect_round_trip(file_of(crown(12)) + tail[..size % 50], Sizes { block: Int(size) + 1 })
}

test "a block that fills a run exactly, or just spills over, comes back" {
  _ = expect_round_trip(file_of(crown(33)[..each(vertices.run_size, vertices.run_size + 1)]))
}

test "a crown shrinks as much as it does in version 1" {
  expect expect_round_trip(file_of(crown(30))) > 12.0
}

test "a crown still shrinks many times over if one normal in 30 is meaningless" {
  var triangles = crown(30)
  bits: u32 = each(0xffc0_0000, 0, 0x7f00_1234)
  for index in 0..triangles.size by 30 { triangles[index].normal = [bits; 3] }
  expect expect_round_trip(file_of(triangles)) > 9.0
}

test "a shuffled crown with holes and faults comes back, in cells of any size" (
  seed: u64,
  block: u8,
  cell: u8,
) {
  original = file_of(shuffled(battered(crown(9), seed)))
  sizes = Sizes { block: Int(block) + 20, cell: Int(cell) % 40 + 5 }
  _ = expect_round_trip(original, sizes)
  expect parse(body_of(original, sizes)).cells.size >= 8
}

test "a shuffled crown shrinks many times over" {
  expect expect_round_trip(file_of(shuffled(crown(30)))) > 7.0
}

test "triangles that are neither in strips nor shuffled are left to version 1" {
  triangles = crown(20)
  expect body_of(file_of(triangles[..500] + shuffled(triangles[500..]))) fails Misfit {}
}

test block_size_for {
  1         => 1
  65_536    => 65_536
  65_537    => 32_769
  71_999    => 36_000
  72_000    => 36_000
  100_000   => 50_000
  144_000   => 36_000
  262_144   => 65_536
  300_000   => 37_500
  1_000_000 => 62_500
}
