// Codes a whole file as triangles. The sizes here are varints.
//
//   84 bytes  the file's header, as it was
//   the size and the bytes of what follows the last whole record, which is usually nothing
//   for each block, its size and its bytes
//
// The file's size says how many triangles it has, since some programs leave the count in the header
// at 0 or get it wrong.
import cursor
import parallel
import ./blocks { Block, max_block_size }
import ./damage { Damage }
import ./records { header_size, record_size }

pub data Layout { header: [u8], tail: [u8], blocks: List<Block> }

// Returns none if the file is too short to hold a triangle.
pub fn encode(original: [u8], block_size: Size = max_block_size) -> List<u8>? {
  require 1 <= block_size <= max_block_size

  if original.size < header_size + record_size { return none }
  count = records.count(original[header_size..])
  end = header_size + count * record_size

  // Blocks of one size keep the cores equally busy.
  even_size = count.ceil_div(count.ceil_div(block_size))
  parts = original[header_size..end].chunks(even_size * record_size).list()
  var body = copy original[..header_size]
  cursor.put_length_prefixed(edit body, original[end..])
  for block in parallel.map(parts, part => blocks.encode(part)) {
    cursor.put_length_prefixed(edit body, block)
  }

  body
}

pub fn parse(body: [u8]) -> Layout {
  var input = cursor.new(body)
  {
    var layout = Layout {
      header: input.bytes(header_size),
      tail: input.length_prefixed(),
      blocks: [],
    }

    while not input.is_at_end() { layout.blocks.push(blocks.parse(input.length_prefixed())) }
    layout
  } catch cursor.Error(_) {
    fail Damage.malformed
  }
}

pub fn Layout.decode(self) -> List<u8> {
  // The shapes come first, so that memory is only set aside for triangles that are really there.
  shapes = parallel.map(@blocks, block => block.decode_shape())
  var bounds: List<Int> = [header_size], end = header_size
  for block in @blocks {
    end += block.triangle_count * record_size
    bounds.push(end)
  }

  var original = List.filled(end + @tail.size, u8(0))
  original[..header_size].copy_from(@header)
  original[end..].copy_from(@tail)
  parallel.parts(edit original, bounds, (i, edit part) => @blocks[i].restore(shapes[i], edit part))
  original
}
