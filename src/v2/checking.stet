// Checks a packed scan against its original, by restoring it just as `unpack` will.
import cpu/simd512
import ../damage { Damage }
import ./scans { Scan }

pub type Mismatch =
  | broken     // The scan fails its own checksums, or doesn't fill the file. Only a bug does that.
  | different  // The scan is sound, but isn't what the original holds now.

// What was restored from `start` up to `end`, and whether the original has the same there.
data Piece { start: Size, end: Size, is_same: Bool }

locked type Ledger { pieces: List<Piece> = [] }

fn Ledger.add(edit self, piece: Piece) { @pieces.push(piece) }
fn Ledger.in_order(self) -> List<Piece> { @pieces.sorted_by(piece => piece.start) }

locked port Restored = Ledger { add, in_order }

// Fails unless the scan restores a file of this size, with the bytes that `read` gives.
pub fn compare<E: Copy>(scan: Scan, size: Size, read: concurrent fn(Size, edit [u8]) fails E) {
  claim if succeeds {
    Scan.restore(scan, _) returned _ and judge(_, size) returned _
  }

  if scan.original_size() != size { fail Mismatch.broken }

  // allow(per-core-state): When each core has a file of its own, each has a ledger too.
  with Restored = Ledger {} {
    scan.restore((at, part) => {
      end = at + part.size
      if end > size { fail Mismatch.broken }
      Restored.add(Piece { start: at, end, is_same: is_in_original(at, part, read) })
    }) catch Damage(_) {
      fail Mismatch.broken
    }

    judge(Restored.in_order(), size)
  }
}

// Takes the pieces in order of their starts.
fn judge(pieces: [Piece], size: Size) {
  // No byte of the file was left out, and nothing wrong was written anywhere.
  claim if succeeds {
    every at in 0..size {
      any piece in pieces { piece.start <= at < piece.end }
    }
  }

  claim if succeeds {
    every piece in pieces { piece.is_same }
  }

  var reached = 0
  for number, piece in pieces {
    invariant every at in 0..reached {
      any i in 0..number { pieces[i].start <= at < pieces[i].end }
    }

    if piece.start > reached { fail Mismatch.broken }
    reached = max(reached, piece.end)
  }

  if reached != size { fail Mismatch.broken }
  if not pieces.all(piece => piece.is_same) { fail Mismatch.different }
}

// The original is read this much at a time, so that it's compared while it's in the cache.
const buffer_size = 1 << 16

fn is_in_original<E>(at: Size, part: [u8], read: fn(Size, edit [u8]) fails E) -> Bool {
  var buffer = [u8(0); buffer_size]
  for done in 0..part.size by buffer_size {
    edit original = buffer[..min(buffer_size, part.size - done)]
    read(at + done, edit original)
    if not are_same(part[done..][..original.size], original) { return false }
  }

  true
}

// This is twice as quick as ==, which is ready to stop early.
simd fn are_same(first: [u8], second: [u8]) -> Bool {
  require first.size == second.size

  claim result == (first == second)

  simd512.enable()
  var differences = u8(0)
  for i in 0..first.size { differences |= first[i] ^ second[i] }
  differences == 0
}
