// A block codes a stretch of a file's triangles, and is the work of one core. Its count, and the
// size that comes before each stream, are varints.
//
//   the number of triangles
//   4 bytes  the checksum of their records
//   for each run:
//     its patterns and its positions, or if the file has cells, its choices of those
//     its normals and its tags
//   if the file has cells, how many of the block's triangles each one has
import crc
import cursor
import leb128
import ../damage { Damage }
import ../records { corners_size, record_size }
import ./cells { Decoded }
import ./dealing { Choices, Dealt, Depth, Tree }
import ./normals
import ./parallelograms { Offers }
import ./shapes { Misfit, Strips }
import ./tags
import ./vertices { RunCount, Welder, run_size }

// A closed surface has half as many vertices as triangles, so these have room to spare.
pub const max_block_size = 1 << 16

// `count` records, from the byte of the file that's `at`.
pub data Span { at: Size, count: Size }

pub type Corners = strips(Strips) | choices(Depth, [u8])

pub data CodedRun { triangle_count: RunCount, corners: Corners, normals: [u8], tags: [u8] }

pub data Block { triangle_count: Size, checksum: u32, runs: List<CodedRun>, shares: List<Size> }

// `depth` is that of the file's cells, if it has any.
pub fn parse(bytes: [u8], depth: Depth?) -> Block {
  var input = cursor.new(bytes), runs = List<CodedRun>()
  triangle_count = input.varint_size()
  if not (1 <= triangle_count <= max_block_size) { fail Damage.malformed }
  checksum = input.u32(:little)
  for first in 0..triangle_count by run_size {
    runs.push(parse_run(edit input, min(run_size, triangle_count - first), depth))
  }

  shares = List.filled_by(depth.map(bits => 1 << bits) else 0, _ => input.varint_size())
  if not input.is_at_end() or shares.any(share => share > triangle_count) { fail Damage.malformed }
  Block { triangle_count, checksum, runs, shares }
}

fn parse_run(edit input: cursor.Cursor, triangle_count: RunCount, depth: Depth?) -> CodedRun {
  corners: Corners = match depth {
    some(bits) => :choices(bits, input.length_prefixed())
    none => :strips(shapes.parse(edit input))
  }

  CodedRun {
    triangle_count,
    corners,
    normals: input.length_prefixed(),
    tags: input.length_prefixed(),
  }
}

pub fn new_buffer() -> List<u8> { List.filled(run_size * record_size, 0) }

// Reads a span's runs into the buffer in turn, and codes all but their corners. `add_corners` does
// those. `read` fills a buffer from a place in the file.
inline fn code_runs<E>(
  span: Span,
  edit buffer: [u8],
  read: fn(Size, edit [u8]) fails E,
  add_corners: fn([u8], edit List<u8>) fails E,
) -> List<u8> {
  var block = List<u8>(), checksum = u32(0), normal_encoder = normals.Encoder()
  block.reserve(8 * span.count)
  leb128.put(edit block, u64(span.count))
  checksum_at = block.size
  block.put_le32(0)
  for first in 0..span.count by run_size {
    edit original = buffer[..min(run_size, span.count - first) * record_size]
    read(span.at + first * record_size, edit original)
    checksum = crc.crc32c(checksum, original)
    add_corners(original, edit block)
    cursor.put_length_prefixed(edit block, normal_encoder.encode(original))
    cursor.put_length_prefixed(edit block, tags.encode(original))
  }

  block.store_le32(checksum_at, checksum)
  block
}

// Codes a block of a shuffled file, and returns its runs' corners for the cells to code.
pub fn deal<E>(
  span: Span,
  tree: Tree,
  edit buffer: [u8],
  read: fn(Size, edit [u8]) fails E,
) -> (List<u8>, List<Dealt>) {
  var choices: Choices = [0; run_size], dealt = List<Dealt>()
  var block = code_runs(span, edit buffer, read, (original, edit out) => {
    tree.choose(original, edit choices)
    cursor.put_length_prefixed(
      edit out,
      dealing.write_choices(choices, records.count(original), tree.depth),
    )
    dealt.push(dealing.deal(original, choices, tree.depth))
  })

  for cell in 0..1 << tree.depth {
    leb128.put(edit block, u64(dealt.sum(run => run.of_cell(cell).size) / corners_size))
  }

  (block, dealt)
}

pub type Packer {
  buffer: List<u8> = new_buffer(),
  welder: Welder = Welder(),
  run: vertices.Run = vertices.Run {},
  offers: Offers = Offers(),
}

pub fn Packer.new() -> Packer { Packer {} }

// Codes a block in strips.
pub fn Packer.pack<E>(edit self, span: Span, read: fn(Size, edit [u8]) fails E) -> List<u8> {
  var done = 0, misfits = 0
  @welder.reset()
  code_runs(span, edit @buffer, read, (original, edit out) => {
    if not @welder.has_room_for(records.count(original)) { fail Misfit {} }
    @welder.weld_run(original, edit @run)
    misfits += shapes.encode(@run, @welder.points, edit @offers, edit out)

    // A block's first row may fit badly, since it has no row before it.
    if misfits > min(done / 8 + run_size, shapes.most_misfits(span.count)) { fail Misfit {} }
    done += @run.count
  })
}

// Writes that end at a multiple of this cost the system less, most of all while it's syncing.
const write_unit = 1 << 16

// `cursors` has the next triangle of each cell.
pub type Unpacker {
  shapes: shapes.Decoder = shapes.Decoder(),
  cursors: [Size; 256] = [0; 256],
  restored: List<u8> = List.filled(run_size * record_size + write_unit, 0),
}

pub fn Unpacker.new() -> Unpacker { Unpacker {} }

// Where a block starts: in the original, and in each cell.
pub data Start { at: Size, in_cells: List<Size> }

// Passes the block's records to `write` in pieces, each with its place in the original. They can't
// be trusted until this has returned.
pub fn Unpacker.unpack<E>(
  edit self,
  block: Block,
  start: Start,
  decoded: [Decoded],
  write: fn(Size, [u8]) fails E,
) {
  var checksum = u32(0), at = start.at, held = 0
  @shapes.reset()
  @cursors[..start.in_cells.size].copy_from(start.in_cells)
  for number, run in block.runs {
    @restore(run, decoded, held) catch cursor.Error(_) { fail Damage.malformed }
    size = held + run.triangle_count * record_size
    checksum = crc.crc32c(checksum, @restored[held..size])
    held = if number + 1 == block.runs.size { 0 } else { (at + size) % write_unit }
    write(at, @restored[..size - held])
    @restored.copy_items(size - held, 0, held)
    at += size - held
  }

  if checksum != block.checksum { fail Damage.wrong_result }
}

// Puts the run's records in `restored`, from the byte that's `at`.
fn Unpacker.restore(edit self, run: CodedRun, decoded: [Decoded], at: Size) {
  edit triangles = @restored[at..][..run.triangle_count * record_size]
  match run.corners {
    :strips(strips) => {
      @shapes.next(strips, run.triangle_count)
      @shapes.run.store(@shapes.points, edit triangles)
    }
    :choices(depth, stream) => {
      var choices: Choices = [0; run_size]
      dealing.read_choices(stream, run.triangle_count, depth, edit choices)
      cells.collect(decoded, choices, edit @cursors, edit triangles)
    }
  }

  normals.restore(run.normals, edit triangles)
  tags.restore(run.tags, edit triangles)
}
