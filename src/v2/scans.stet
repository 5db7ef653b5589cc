// Codes a whole file in version 2, which is quick, but only suits a scanned surface. The file is
// read and written a run at a time, and never held whole. The sizes here are varints.
//
//   84 bytes  the file's header, as it was
//   the size and the bytes of what follows the last whole record, which is usually nothing
//   the number of cells, which is 0 unless the file is shuffled, and then is a power of two
//   for each cell, its size and its bytes
//   for each block, its size and its bytes
import crc
import cursor
import leb128
import ../damage { Damage }
import ../records { header_size, record_size }
import ./blocks { Block, Packer, Span, Start, Unpacker, max_block_size }
import ./cells { Cell, Decoded }
import ./crew
import ./dealing { Depth, Tree }
import ./shapes { Misfit }

// Each block has to repeat the row of vertices before it, which adds about 1% to a small crown. So
// a file isn't cut into blocks of less than this just to keep more cores busy.
const least_block_size = 36_000

// Blocks come in multiples of this, so that the usual numbers of cores are kept equally busy.
const usual_cores = 4

pub data Scan { header: [u8], tail: [u8], cells: List<Cell>, blocks: List<Block> }

// The most triangles that a block may have, and that the average cell should.
pub data Sizes { block: Size, cell: Size = 1 << 15 }

pub fn block_size_for(count: Size) -> Size {
  require count > 0

  claim 1 <= result <= max_block_size

  fewest = count.ceil_div(max_block_size)
  count.ceil_div((count / least_block_size).clamp(fewest, fewest.round_up(usual_cores)))
}

// Adds the body of a packed file to `out`. `read` fills a buffer from a place in the original.
pub fn encode<E: Copy>(
  size: Size,
  sizes: Sizes,
  read: concurrent fn(Size, edit [u8]) fails E,
  edit out: List<u8>,
) {
  require size >= header_size + record_size, 1 <= sizes.block <= max_block_size, sizes.cell >= 1

  count = (size - header_size) / record_size
  end = header_size + count * record_size
  var header = List.filled(header_size, u8(0)), tail = List.filled(size - end, u8(0))
  read(0, edit header)
  read(end, edit tail)
  spans = List.filled_by(count.ceil_div(sizes.block), number => {
    first = number * sizes.block
    Span { at: header_size + first * record_size, count: min(sizes.block, count - first) }
  })

  (coded_cells, coded_blocks) = if is_shuffled(count, read) {
    encode_shuffled(spans, count.ceil_div(sizes.cell), read)
  } else {
    (
      List<List<u8>>(),
      crew.map(spans.size, Packer.new, (edit packer, job) => packer.pack(spans[job], read)),
    )
  }

  out.reserve_exact(
    256 + coded_cells.sum(cell => cell.size + 4) + coded_blocks.sum(block => block.size + 4)
  )
  out.extend(header)
  cursor.put_length_prefixed(edit out, tail)
  leb128.put(edit out, u64(coded_cells.size))
  for cell in take coded_cells { cursor.put_length_prefixed(edit out, cell) }
  for block in take coded_blocks { cursor.put_length_prefixed(edit out, block) }
}

// Whether hardly any triangle touches the one or two before it, in stretches all through the file.
fn is_shuffled<E>(count: Size, read: fn(Size, edit [u8]) fails E) -> Bool {
  var stretch = List.filled(min(count, 64) * record_size, u8(0))
  stretch_count = records.count(stretch)
  for quarter in 0..=4 {
    read(header_size + (count - stretch_count) * quarter / 4 * record_size, edit stretch)
    var touching = 0
    for index in 2..stretch_count {
      corners = records.load(stretch, index).corners
      touching += Int(
        [1, 2].any(
          back => records.load(stretch, index - back).corners.any(corner => corners.has(corner))
        )
      )
    }

    if 4 * touching >= stretch_count { return false }
  }

  true
}

// Returns the cells and the blocks.
fn encode_shuffled<E: Copy>(
  spans: [Span],
  least_cells: Size,
  read: concurrent fn(Size, edit [u8]) fails E,
) -> (List<List<u8>>, List<List<u8>>) {
  depth = Depth.of((least_cells - 1).bit_width()) else fail Misfit {}

  // In a shuffled file, the first triangles are a fair sample of them all.
  var sample =
    List.filled(min(spans.sum(span => span.count), max(1024, 32 << depth)) * record_size, u8(0))
  read(header_size, edit sample)
  if records.count(sample) < 1 << depth { fail Misfit {} }
  tree = Tree(sample, depth)
  dealt = crew.map(
    spans.size,
    blocks.new_buffer,
    (edit buffer, job) => blocks.deal(spans[job], tree, edit buffer, read),
  )

  coded_cells = crew.map(1 << depth, cells.Packer.new, (edit packer, cell) => {
    var parts = List<[u8]>()
    for (_, runs) in dealt {
      for run in runs { parts.push(run.of_cell(cell)) }
    }

    packer.pack(parts)
  })

  var coded_blocks = List<List<u8>>()
  for (block, _) in take dealt { coded_blocks.push(block) }
  (coded_cells, coded_blocks)
}

pub fn parse(body: [u8]) -> Scan {
  var input = cursor.new(body)
  {
    var scan = Scan {
      header: input.bytes(header_size),
      tail: input.length_prefixed(),
      cells: [],
      blocks: [],
    }

    cell_count = input.varint_size()
    depth = Depth.of(cell_count.bit_width() - 1)
    if cell_count != (depth.map(bits => 1 << bits) else 0) { fail Damage.malformed }
    for _ in 0..cell_count { scan.cells.push(cells.parse(input.length_prefixed())) }
    while not input.is_at_end() {
      scan.blocks.push(blocks.parse(input.length_prefixed(), depth))
    }

    scan
  } catch cursor.Error(_) {
    fail Damage.malformed
  }
}

// Covers the whole of the original, since each block is tested against its own checksum.
pub fn Scan.checksum(self) -> u32 {
  var covered = concat([@header, @tail])
  for block in @blocks { covered.put_le32(block.checksum) }
  crc.crc32c(0, covered)
}

pub fn Scan.original_size(self) -> Size {
  header_size + @blocks.sum(block => block.triangle_count) * record_size + @tail.size
}

fn Scan.starts(self) -> List<Start> {
  var start = Start { at: header_size, in_cells: List.filled(@cells.size, 0) }
  var starts = List<Start>()
  for block in @blocks {
    starts.push(start)
    start.at += block.triangle_count * record_size
    for cell, share in block.shares { start.in_cells[cell] += share }
  }

  starts
}

fn Scan.decode_cells(self) -> List<Decoded> {
  crew.map(@cells.size, shapes.Decoder.new, (edit decoder, job) => @cells[job].decode(edit decoder))
}

// Passes the original to `write` in pieces, from several cores, each with its place in the file.
// They can't be trusted until this has returned. If other files have the cores, it uses just one.
pub fn Scan.restore<E: Copy>(self, write: concurrent fn(Size, [u8]) fails E) {
  (starts, decoded) = @begin_restoring(write)
  _ = crew.map(
    @blocks.size,
    Unpacker.new,
    (edit unpacker, job) => unpacker.unpack(@blocks[job], starts[job], decoded, write),
  )
}

// Does the same, but only in main's own task. See `crew.each_while` for `meanwhile`.
pub fn Scan.restore_while<E: Copy>(
  self,
  write: concurrent fn(Size, [u8]) fails E,
  meanwhile: concurrent fn() fails E,
) {
  (starts, decoded) = @begin_restoring(write)
  crew.each_while(
    @blocks.size,
    Unpacker.new,
    (edit unpacker, job) => unpacker.unpack(@blocks[job], starts[job], decoded, write),
    () => meanwhile(),
  )
}

// Writes what's outside the blocks, and returns what the blocks need.
fn Scan.begin_restoring<E>(self, write: fn(Size, [u8]) fails E) -> (List<Start>, List<Decoded>) {
  decoded = @decode_cells()
  write(0, @header)
  write(@original_size() - @tail.size, @tail)
  (@starts(), decoded)
}

// Restores the original in memory, on one core.
pub fn Scan.decode(self) -> List<u8> {
  var decoder = shapes.Decoder(), unpacker = Unpacker()
  decoded = @cells.map(cell => cell.decode(edit decoder))

  // This grows as blocks are decoded, so memory is only taken for triangles that are really there.
  var original = copy @header
  for number, start in @starts() {
    unpacker.unpack(@blocks[number], start, decoded, (_, part) => original.extend(part))
  }

  original.extend(@tail)
  original
}
