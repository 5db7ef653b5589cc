// Tells whether an output that exists already holds the input's crown, or its bytes.
import io
import ./archive
import ./copies { piece_size }
import ./damage { Damage }
import ./outputs { Output }
import ./permissions { privacy_of }
import ./places { Place }
import ./records { Incomplete }
import ./v2/checking { Mismatch }

// If the output restores the original, this keeps it, and returns true.
pub fn keep_if_packed(original: Place, output: Output, as_is: Bool) -> Bool {
  keep_if(original, output, packed => {
    if original.is_same_file(output.place) { return false }
    file = original.open()
    if not as_is {
      records.check_complete(file.read_exact(0, records.header_size) else [], file.size())
    }

    restores_file(packed.read_all(), file) catch Damage(_) { false }
  })
}

// Likewise if the output is what the packed file restores.
pub fn keep_if_unpacked(packed: Place, output: Output) -> Bool {
  keep_if(packed, output, original => {
    not packed.is_same_file(output.place) and restores_file(packed.read(), original)
  })
}

// Likewise if the output has the original's bytes, as it does if the two are one file.
pub fn keep_if_copied(original: Place, output: Output) -> Bool {
  keep_if(original, output, existing => have_same_bytes(original.open(), existing))
}

// If this returns false it has changed nothing, and saving the output will say what's in its way.
fn keep_if(
  input: Place,
  output: Output,
  is_same: fn(io.File) -> Bool fails Damage | Incomplete | io.Error,
) -> Bool {
  // An output that's kept only ever loses permissions.
  claim never uses files except [files.read, Place.open_to_manage, permissions.narrow]

  (before, privacy) = (input.stat(), privacy_of(input))
  file = {
    existing = output.place.open_to_manage()
    if not is_same(existing) { return false }
    existing
  } catch io.Error(_) {
    return false
  }

  if input.stat() != before { fail input.error(:changed) }

  // A file that's its own copy lets nobody new in, and narrowing it would shut its users out.
  if before is some(stat) and stat.is_same_file(file.stat()) { return true }
  permissions.narrow(file, privacy.together_with(privacy_of(input)).withheld_from(file.handle))
  true
}

pub fn have_same_bytes(first: io.File, second: io.File) -> Bool {
  claim never uses files except [files.read]
  claim every one: List<u8>, other: List<u8> {
    if succeeds and io.holds(first.name, one) and io.holds(second.name, other) {
      result == (one == other)
    }
  }

  size = first.size()
  if second.size() != size { return false }
  var at = 0
  while at < size {
    invariant 0 <= at <= size
    invariant every one: List<u8>, other: List<u8> {
      if io.holds(first.name, one) and io.holds(second.name, other) {
        one.size == size and other.size == size and one[..at] == other[..at]
      }
    }

    wanted = min(piece_size, size - at)
    piece = first.read_exact(at, wanted) else return false
    if second.read_exact(at, wanted) != piece { return false }
    at += wanted
  }

  // Some disks give a size that's out of date.
  first.read_exact(size, 1) is none and second.read_exact(size, 1) is none
}

// Whether the packed file restores just what this file holds. Fails with Damage as `unpack` would.
pub fn restores_file(packed: [u8], file: io.File) -> Bool {
  claim if succeeds and result {
    (any io.File.read_all(compared, _) returned bytes {
      identical(compared, file) and archive.restores(packed, bytes)
    })
      or any archive.parts_of(opened) returned parts {
        opened == packed and parts is :scan(scan) and checking.compare(scan, _, _) returned _
      }
  }

  :scan(scan) = archive.parts_of(packed) else {
    original = archive.unpack(packed)
    return file.size() == original.size and file.read_all() == original
  }

  if file.size() != scan.original_size() { return false }
  checking.compare(scan, scan.original_size(), (at, edit part) => {
    if file.read_at(at, edit part) < part.size { fail file.error(:changed) }
  }) catch Mismatch(mismatch) {
    if mismatch is :broken { fail Damage.wrong_result }
    return false
  }

  true
}
