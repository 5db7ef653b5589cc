// Packs or restores one file.
import io
import ./archive
import ./drafts { Draft }
import ./permissions { Withheld, withheld_by }
import ./records
import ./v2/checking { Mismatch }
import ./v2/scans { Scan }
import ./v2/crew

pub type OutputIsInput {}

pub OutputIsInput is Shown {
  fn text(self) -> LogLine { "the output is the same file as the input" }
}

// The output is worked out in full and then saved in one step, so a failure leaves no part of it.
pub fn pack(from: Path, to: Path, force: Bool, as_is: Bool) {
  // Nothing is replaced without --force, and the input never is.
  claim before drafts.save(output, _) { may_write(output, from, force) }
  claim never uses files except [files.read, drafts.save]

  // The output lacks all that the input does.
  claim before drafts.save(output, _) { is_as_private(output, from) }

  // Only bytes that have been unpacked and compared are saved.
  claim before drafts.save(_, bytes) { was_checked(from, bytes) }

  // What's saved isn't a glimpse of a file that's still being written.
  claim before drafts.save(_, _) { stayed_the_same(from) }

  // Nor is it only the start of a file, unless the user asked for that.
  claim before drafts.save(_, bytes) { as_is or holds_a_complete_file(bytes) }

  if io.is_same_file(from, to) { fail OutputIsInput {} }
  withheld = withheld_by(from)
  packed = read_and_pack(from, as_is)
  drafts.save(output_for(from, to, force, withheld), packed)
}

// `withheld` is from before the input was read. It's looked at again, since it may have been made
// private meanwhile, or replaced just before the reading.
fn output_for(from: Path, to: Path, force: Bool, withheld: Withheld) -> drafts.Output {
  drafts.Output { path: to, may_replace: force, withheld: withheld | withheld_by(from) }
}

spec fn may_write(output: drafts.Output, from: Path, force: Bool) -> Bool {
  (force or not output.may_replace) and io.is_same_file(from, output.path) returned false
}

spec fn is_as_private(output: drafts.Output, from: Path) -> Bool {
  withheld_by(from) returned _
    and every withheld_by(_) returned withheld { (withheld & ~output.withheld) == 0 }
}

spec fn was_checked(from: Path, packed: [u8]) -> Bool {
  archive.check_scan(packed, _, _) returned _ or any io.read(path, _) returned original {
    path == from and archive.restores(packed, original)
  }
}

// Whether a file that was packed whole was found to hold the same afterward. Only a pipe or a
// device is let off, since it can't be read twice. A scan's check reads the file again in any case.
spec fn stayed_the_same(from: Path) -> Bool {
  (any io.stat(path) returned some(stat) { path == from and stat.kind is not :file })
    or after archive.pack(original) returned _ {
      any io.read(path, _) returned again { path == from and again == original }
    }
}

// This goes by the header and the size that were packed, and not by another look at the input.
spec fn holds_a_complete_file(packed: [u8]) -> Bool {
  (any archive.parts_of(opened) returned parts {
    opened == packed
      and parts is :scan(scan)
      and records.is_complete(scan.header, scan.original_size())
  })
    or any io.read(_, _) returned original {
      archive.restores(packed, original) and records.is_complete(original, original.size)
    }
}

// A file that changes meanwhile is refused, since there's no telling whether its writer has
// finished. A write within a tick of the disk's clock, or through a mapping, leaves the time as it
// was. So the bytes are compared too, with a second reading.
fn read_and_pack(from: Path, as_is: Bool) -> List<u8> {
  before = io.stat(from) else fail io.error(from, :missing)
  if before.kind is not :file { return archive.pack(read_original(from, as_is)) }
  packed = pack_as_scan(from, before.size, as_is) else pack_whole(from, as_is)
  if io.stat(from) != before { fail io.error(from, :changed) }
  packed
}

fn read_original(from: Path, as_is: Bool) -> List<u8> {
  original = io.read(from)
  if not as_is { records.check_complete(original, original.size) }
  original
}

fn pack_whole(from: Path, as_is: Bool) -> List<u8> {
  original = read_original(from, as_is)
  packed = archive.pack(original)
  if io.read(from) != original { fail io.error(from, :changed) }
  packed
}

// Reads a scan a piece at a time. Returns none for any other file.
fn pack_as_scan(from: Path, size: Size, as_is: Bool) -> List<u8>? {
  if size < archive.least_scan_size { return none }
  crew.spread_out()
  file = io.open(from)
  packed = archive.pack_scan(size, (at, edit part) => {
    if file.read_at(at, edit part) < part.size { fail file.error(:changed) }
  }) catch Mismatch(mismatch) {
    if mismatch is :broken { panic("the packed file doesn't restore the original") }
    fail file.error(:changed)
  }

  // The header is taken from the result, since the file's own may have changed since it was read.
  if not as_is and packed is some(bytes) {
    :scan(scan) = archive.parts_of(bytes) else panic("it was packed as a scan")
    records.check_complete(scan.header, scan.original_size())
  }

  packed
}

// A scan is written as it's restored, to a draft that only gets its name once all of it has passed
// its checksums. Any other file is restored in full and then saved.
pub fn unpack(from: Path, to: Path, force: Bool) {
  // Nothing is replaced without --force, and the input never is.
  claim before drafts.save(output, _) { may_write(output, from, force) }
  claim before drafts.begin(output, _) { may_write(output, from, force) }
  claim never uses files except [files.read, drafts.save, drafts.begin, fill_and_publish]

  // The output lacks all that the input does.
  claim before drafts.save(output, _) { is_as_private(output, from) }
  claim before drafts.begin(output, _) { is_as_private(output, from) }

  withheld = withheld_by(from)
  packed = io.read(from)
  if io.is_same_file(from, to) { fail OutputIsInput {} }
  output = output_for(from, to, force, withheld)
  if archive.parts_of(packed) is :scan(scan)
      and drafts.begin(output, scan.original_size()) is some(draft) {
    crew.spread_out()
    fill_and_publish(draft, scan)
    return
  }

  drafts.save(output, archive.unpack(packed))
}

fn fill_and_publish(draft: Draft, scan: Scan) {
  claim before Draft.publish(_) { Scan.restore_while returned _ }
  claim never uses files except [Draft.write, Draft.sync_so_far, Draft.publish, Draft.discard]

  {
    scan.restore_while((at, part) => draft.write(at, part), () => draft.sync_so_far())
    draft.publish()
  } catch failure {
    draft.discard()
    fail failure
  }
}
