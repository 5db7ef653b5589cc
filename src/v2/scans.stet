// Codes a whole file in version 2, which is quick, but only suits a scanned surface. The file is
// read and written a run at a time, and never held whole. The sizes here are varints.
//
//   84 bytes  the file's header, as it was
//   the size and the bytes of what follows the last whole record, which is usually nothing
//   for each block, its size and its bytes
import crc
import cursor
import ../damage { Damage }
import ../records { header_size, record_size }
import ./blocks { Block, Mismatch, Packer, Span, Unpacker, max_block_size }
import ./crew

// Each block has to repeat the row of vertices before it, so a block is never much less than this.
const least_block_size = 1 << 14

// Blocks come in multiples of this, so that the usual numbers of cores are kept equally busy.
const usual_cores = 4

pub data Scan { header: [u8], tail: [u8], blocks: List<Block> }

pub fn block_size_for(count: Size) -> Size {
  require count > 0

  enough = count.ceil_div(max_block_size).round_up(usual_cores)
  count.ceil_div((count / least_block_size).clamp(1, enough))
}

// Adds the body of a packed file to `out`, having checked that it restores the original. `read`
// fills a buffer from a place in that.
pub fn encode<E: Copy>(
  size: Size,
  block_size: Size,
  read: concurrent fn(Size, edit [u8]) fails E,
  edit out: List<u8>,
) {
  require size >= header_size + record_size, 1 <= block_size <= max_block_size

  count = (size - header_size) / record_size
  end = header_size + count * record_size
  var header = List.filled(header_size, u8(0)), tail = List.filled(size - end, u8(0))
  read(0, edit header)
  read(end, edit tail)
  spans = List.filled_by(count.ceil_div(block_size), number => {
    first = number * block_size
    Span { at: header_size + first * record_size, count: min(block_size, count - first) }
  })

  coded = crew.map(spans.size, Packer.new, (edit packer, job) => packer.pack(spans[job], read))
  start = out.size
  out.reserve_exact(256 + coded.sum(block => block.size + 4))
  out.extend(header)
  cursor.put_length_prefixed(edit out, tail)
  for block in coded { cursor.put_length_prefixed(edit out, block) }

  // The blocks have been checked, so what's left is how they were put together.
  scan = parse(out[start..]) catch _ { fail Mismatch {} }
  is_same = scan.header == header
    and scan.tail == tail
    and scan.original_size() == size
    and scan.blocks == (coded.map(block => blocks.parse(block)) catch _ { fail Mismatch {} })
  if not is_same { fail Mismatch {} }
}

pub fn parse(body: [u8]) -> Scan {
  var input = cursor.new(body)
  {
    var scan = Scan { header: input.bytes(header_size), tail: input.length_prefixed(), blocks: [] }
    while not input.is_at_end() { scan.blocks.push(blocks.parse(input.length_prefixed())) }
    scan
  } catch cursor.Error(_) {
    fail Damage.malformed
  }
}

// Covers the whole of the original, since each block is tested against its own checksum.
pub fn Scan.checksum(self) -> u32 {
  var covered = concat([@header, @tail])
  for block in @blocks { covered.put_le32(block.checksum) }
  crc.crc32c(0, covered)
}

// Where each block starts in the original, and then where the tail does.
fn Scan.bounds(self) -> List<Int> {
  var bounds: List<Int> = [header_size], end = header_size
  for block in @blocks {
    end += block.triangle_count * record_size
    bounds.push(end)
  }

  bounds
}

pub fn Scan.original_size(self) -> Size {
  header_size + @blocks.sum(block => block.triangle_count) * record_size + @tail.size
}

// Passes the original to `write` in pieces, from several cores, each with its place in the file.
// They can't be trusted until this has returned. See `crew.each_while` for `meanwhile`.
pub fn Scan.restore<E: Copy>(
  self,
  write: concurrent fn(Size, [u8]) fails E,
  meanwhile: concurrent fn() fails E,
) {
  bounds = @bounds()
  write(0, @header)
  write(bounds[@blocks.size], @tail)
  crew.each_while(
    @blocks.size,
    Unpacker.new,
    (edit unpacker, job) => unpacker.unpack(
      @blocks[job],
      (at, part) => write(bounds[job] + at, part),
    ),
    () => meanwhile(),
  )
}

// Restores the original in memory.
pub fn Scan.decode(self) -> List<u8> {
  // This grows as blocks are decoded, so memory is only taken for triangles that are really there.
  var original = copy @header, unpacker = Unpacker()
  for block in @blocks { unpacker.unpack(block, (_, part) => original.extend(part)) }
  original.extend(@tail)
  original
}
