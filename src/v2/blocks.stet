// A block codes a stretch of a file's triangles, and is the work of one core. Its count, and the
// size that comes before each stream, are varints.
//
//   the number of triangles
//   4 bytes  the checksum of their records
//   for each run: its patterns, its positions, its normals and its tags
import crc
import cursor
import leb128
import ../damage { Damage }
import ../records { record_size }
import ./normals
import ./parallelograms { Offers }
import ./shapes { Misfit, Strips }
import ./tags
import ./vertices { RunCount, Welder, run_size }

// A closed surface has half as many vertices as triangles, so these have room to spare.
pub const max_block_size = 1 << 16

// What was coded doesn't restore what was read.
pub data Mismatch {}

// `count` records, from the byte of the file that's `at`.
pub data Span { at: Size, count: Size }

pub data Run { triangle_count: RunCount, strips: Strips, normals: [u8], tags: [u8] }

pub data Block { triangle_count: Size, checksum: u32, runs: List<Run> }

pub fn parse(bytes: [u8]) -> Block {
  var input = cursor.new(bytes), runs = List<Run>()
  triangle_count = input.varint_size()
  if not (1 <= triangle_count <= max_block_size) { fail Damage.malformed }
  checksum = input.u32(:little)
  for first in 0..triangle_count by run_size {
    runs.push(parse_run(edit input, min(run_size, triangle_count - first)))
  }

  if not input.is_at_end() { fail Damage.malformed }
  Block { triangle_count, checksum, runs }
}

fn parse_run(edit input: cursor.Cursor, triangle_count: RunCount) -> Run {
  Run {
    triangle_count,
    strips: shapes.parse(edit input),
    normals: input.length_prefixed(),
    tags: input.length_prefixed(),
  }
}

pub type Packer {
  original: List<u8> = List.filled(run_size * record_size, 0),
  welder: Welder = Welder(),
  run: vertices.Run = vertices.Run {},
  offers: Offers = Offers(),
  checker: Unpacker = Unpacker(),
}

pub fn Packer.new() -> Packer { Packer {} }

// Each run is unpacked and compared with the original as soon as it's coded, while that's still in
// the cache. `read` fills a buffer from a place in the file.
pub fn Packer.pack<E>(edit self, span: Span, read: fn(Size, edit [u8]) fails E) -> List<u8> {
  var block = List<u8>(), checksum = u32(0), misfits = 0, normal_encoder = normals.Encoder()
  block.reserve(8 * span.count)
  leb128.put(edit block, u64(span.count))
  checksum_at = block.size
  block.put_le32(0)
  @welder.reset()
  @checker.shapes.reset()
  for first in 0..span.count by run_size {
    count = min(run_size, span.count - first)
    edit original = @original[..count * record_size]
    read(span.at + first * record_size, edit original)
    checksum = crc.crc32c(checksum, original)
    if not @welder.has_room_for(count) { fail Misfit {} }
    @welder.weld_run(original, edit @run)
    start = block.size
    misfits += shapes.encode(@run, @welder.points, edit @offers, edit block)

    // A block's first row may fit badly, since it has no row before it.
    if misfits > min(first / 8 + run_size, shapes.most_misfits(span.count)) { fail Misfit {} }
    cursor.put_length_prefixed(edit block, normal_encoder.encode(original))
    cursor.put_length_prefixed(edit block, tags.encode(original))
    if not @checker.restores(block[start..], original) { fail Mismatch {} }
  }

  block.store_le32(checksum_at, checksum)
  block
}

pub type Unpacker {
  shapes: shapes.Decoder = shapes.Decoder(),
  restored: List<u8> = List.filled(run_size * record_size, 0),
}

pub fn Unpacker.new() -> Unpacker { Unpacker {} }

// Passes each run's records to `write`, with their offset in the block. They can't be trusted until
// this has returned.
pub fn Unpacker.unpack<E>(edit self, block: Block, write: fn(Size, [u8]) fails E) {
  var checksum = u32(0)
  @shapes.reset()
  for number, run in block.runs {
    @restore(run) catch cursor.Error(_) { fail Damage.malformed }
    triangles = @restored[..run.triangle_count * record_size]
    checksum = crc.crc32c(checksum, triangles)
    write(number * run_size * record_size, triangles)
  }

  if checksum != block.checksum { fail Damage.wrong_result }
}

fn Unpacker.restore(edit self, run: Run) {
  edit triangles = @restored[..run.triangle_count * record_size]
  @shapes.next(run.strips, run.triangle_count)
  @shapes.run.store(@shapes.points, edit triangles)
  normals.restore(run.normals, edit triangles)
  tags.restore(run.tags, edit triangles)
}

fn Unpacker.restores(edit self, coded: [u8], original: [u8]) -> Bool {
  var input = cursor.new(coded)
  @restore(parse_run(edit input, records.count(original))) catch _ { return false }
  @restored[..original.size] == original
}
