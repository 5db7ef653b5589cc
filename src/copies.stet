// Copies a file that isn't a crown. It's read a piece at a time, since it may be of any size.
import io
import xxh
import ./crowns { OutputIsInput }
import ./drafts { Output }
import ./permissions { withheld_by }
import ./places { Place }

pub const piece_size = 256 * 1024

// As in packing, a file that changes meanwhile is refused, and it's read twice to find that out.
pub fn make(from: Place, to: Output) {
  if from.is_same_file(to.place) { fail OutputIsInput {} }
  before = from.stat() else fail from.error(:missing)
  size = Size(before.size)
  original = from.open()
  output = crowns.output_for(from, to, 0)
  draft = drafts.begin(output, size) else fail to.place.error(:not_file)
  crowns.publish_after(draft, () => {
    written = read_through(original, size, (at, piece) => draft.write(at, piece))
    if read_through(original, size, (_, _) => {}) != written or from.stat() != before {
      fail from.error(:changed)
    }

    draft.narrow(withheld_by(from))
  })
}

// Passes on each piece of a file with its position, and returns a checksum of them all. Fails if
// the file doesn't have this size.
fn read_through(file: io.File, size: Size, use: fn(Size, [u8]) fails io.Error) -> u64 {
  var checksum = xxh.Xxh64.new()
  for at in 0..size by piece_size {
    piece = file.read_exact(at, min(piece_size, size - at)) else fail file.error(:changed)
    use(at, piece)
    checksum.add(piece)
  }

  if file.read_exact(size, 1) is not none { fail file.error(:changed) }
  checksum.digest()
}
