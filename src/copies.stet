// Copies a file that isn't a crown. It's read a piece at a time, since it may be of any size.
import io
import xxh
import ./drafts { Draft }
import ./outputs { Output, OutputIsInput, is_as_private, may_write }
import ./permissions { privacy_of }
import ./places { Place }

pub const piece_size = 256 * 1024

// As in packing, a file that changes meanwhile is refused, and it's read twice to find that out.
pub fn make(from: Place, to: Output) {
  // Nothing is replaced without --force, and the input never is.
  claim before drafts.begin(output, _) { may_write(output, from, to) }
  claim never uses files except [
    files.read,
    drafts.begin,
    fill,
    Draft.withhold,
    Draft.publish,
    Draft.discard,
  ]

  // The copy lacks all that the input does.
  claim before drafts.begin(output, _) { is_as_private(output, from) }

  // It only gets its name once it's been filled from the input, at the size that it was begun with,
  // and another reading has given the same checksum.
  claim fill.calls.size <= 1
  claim before Draft.publish(published) {
    any fill(filled, original, size) returned written {
      identical(filled, published)
        and drafts.begin(_, size) returned _
        and (any checksum_of(file) returned again {
          identical(file, original) and again == written
        })
        and any Place.open(place) returned opened { place == from and identical(opened, original) }
    }
  }

  if from.is_same_file(to.place) { fail OutputIsInput {} }
  before = from.stat() else fail from.error(:missing)
  (original, size) = (from.open(), Size(before.size))
  to.check_time_of(from)
  draft = drafts.begin(to.as_private_as(from), size) else fail to.place.error(:not_file)
  draft.publish_after(() => {
    written = fill(draft, original, size)
    if checksum_of(original) != written or from.stat() != before { fail from.error(:changed) }

    // This second look comes too late for the draft's first mode, as a copy is written as it's
    // read.
    draft.withhold(privacy_of(from))
  })
}

// Returns a checksum of what it wrote. Fails if the original doesn't have this size.
fn fill(draft: Draft, original: io.File, size: Size) -> u64 {
  claim never uses files except [files.read, Draft.write]

  // If the original stays as it is, only its own bytes are written, each in its place.
  claim before Draft.write(_, at, piece) {
    every contents: List<u8> {
      if io.holds(original.name, contents) {
        at + piece.size <= contents.size and piece == contents[at..at + piece.size]
      }
    }
  }

  // And none is left out.
  claim every contents: List<u8> {
    if succeeds and io.holds(original.name, contents) {
      contents.size == size and every position in 0..size { was_written(position) }
    }
  }

  var checksum = xxh.Xxh64.new(), at = 0
  while at < size {
    invariant every position in 0..at { was_written(position) }
    invariant every contents: List<u8> {
      if io.holds(original.name, contents) { at <= contents.size }
    }

    piece = original.read_exact(at, min(piece_size, size - at)) else fail original.error(:changed)
    draft.write(at, piece)
    checksum.add(piece)
    at += piece.size
  }

  if original.read_exact(size, 1) is not none { fail original.error(:changed) }
  checksum.digest()
}

spec fn was_written(position: Int) -> Bool {
  any Draft.write(_, at, piece) returned _ { at <= position < at + piece.size }
}

fn checksum_of(file: io.File) -> u64 {
  var checksum = xxh.Xxh64.new()
  file.read_with(piece => checksum.add(piece)) catch io.Error { reason: :busy, .. } {
    fail file.error(:changed)  // It has become shorter.
  }

  checksum.digest()
}
