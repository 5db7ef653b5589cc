// Packs or restores one file.
import io
import ./archive
import ./damage { Damage }
import ./drafts { Draft }
import ./outputs { Output, OutputIsInput, is_as_private, may_write }
import ./places { Place }
import ./records
import ./v2/checking { Mismatch }
import ./v2/scans { Scan }
import ./v2/crew

// The output is worked out in full and then saved in one step, so a failure leaves no part of it.
// `start_cores` is called if the file may be a scan.
pub fn pack(from: Place, to: Output, as_is: Bool, start_cores: fn()) {
  // Nothing is replaced without --force, and the input never is.
  claim before drafts.save(output, _) { may_write(output, from, to) }
  claim never uses files except [files.read, drafts.save]

  // The output lacks all that the input does.
  claim before drafts.save(output, _) { is_as_private(output, from) }

  // Only bytes that have been unpacked and compared are saved.
  claim before drafts.save(_, bytes) { was_checked(from, bytes) }

  // What's saved isn't a glimpse of a file that's still being written.
  claim before drafts.save(_, _) { stayed_the_same(from) }

  // Nor is it only the start of a file, unless the user asked for that.
  claim before drafts.save(_, bytes) { as_is or holds_a_complete_file(bytes) }

  if from.is_same_file(to.place) { fail OutputIsInput {} }
  at_start = to.as_private_as(from)
  packed = read_and_pack(from, as_is, start_cores)
  to.check_time_of(from)
  drafts.save(at_start.as_private_as(from), packed)
}

spec fn was_checked(from: Place, packed: [u8]) -> Bool {
  archive.check_scan(packed, _, _) returned _
    or any Place.read(place) returned original {
      place == from and archive.restores(packed, original)
    }
}

// Whether a file that was packed whole was found to hold the same afterward. Only a pipe or a
// device is let off, since it can't be read twice. A scan's check reads the file again in any case.
spec fn stayed_the_same(from: Place) -> Bool {
  (any Place.stat(place) returned some(stat) { place == from and stat.kind is not :file })
    or after archive.pack(original) returned _ {
      any Place.read(place) returned again { place == from and again == original }
    }
}

// This goes by the header and the size that were packed, and not by another look at the input.
spec fn holds_a_complete_file(packed: [u8]) -> Bool {
  (any archive.parts_of(opened) returned parts {
    opened == packed
      and parts is :scan(scan)
      and records.is_complete(scan.header, scan.original_size())
  })
    or any Place.read(_) returned original {
      archive.restores(packed, original) and records.is_complete(original, original.size)
    }
}

// A file that changes meanwhile is refused, since there's no telling whether its writer has
// finished. A write within a tick of the disk's clock, or through a mapping, leaves the time as it
// was. So the bytes are compared too, with a second reading.
fn read_and_pack(from: Place, as_is: Bool, start_cores: fn()) -> List<u8> {
  before = from.stat() else fail from.error(:missing)
  if before.kind is not :file { return archive.pack(read_original(from, as_is)) }
  packed = pack_as_scan(from, before.size, as_is, start_cores) else pack_whole(from, as_is)
  if from.stat() != before { fail from.error(:changed) }
  packed
}

fn read_original(from: Place, as_is: Bool) -> List<u8> {
  original = from.read()
  if not as_is { records.check_complete(original, original.size) }
  original
}

fn pack_whole(from: Place, as_is: Bool) -> List<u8> {
  original = read_original(from, as_is)
  packed = archive.pack(original)
  if from.read() != original { fail from.error(:changed) }
  packed
}

// Reads a scan a piece at a time. Returns none for any other file.
fn pack_as_scan(from: Place, size: Size, as_is: Bool, start_cores: fn()) -> List<u8>? {
  if size < archive.least_scan_size { return none }
  start_cores()
  file = from.open()
  packed = archive.pack_scan(size, (at, edit part) => {
    if file.read_at(at, edit part) < part.size { fail file.error(:changed) }
  }) catch Mismatch(mismatch) {
    if mismatch is :broken { panic("the packed file doesn't restore the original") }
    fail file.error(:changed)
  }

  // The header is taken from the result, since the file's own may have changed since it was read.
  if not as_is and packed is some(bytes) {
    :scan(scan) = archive.parts_of(bytes) else panic("it was packed as a scan")
    records.check_complete(scan.header, scan.original_size())
  }

  packed
}

// A scan is written as it's restored, to a draft that only gets its name once all of it has passed
// its checksums. Any other file is restored in full and then saved. `complete` fills the draft and
// publishes it.
pub fn unpack(from: Place, to: Output, complete: fn(Draft, Scan) fails Damage | io.Error) {
  // Nothing is replaced without --force, and the input never is.
  claim before drafts.save(output, _) { may_write(output, from, to) }
  claim before drafts.begin(output, _) { may_write(output, from, to) }
  claim never uses files except [files.read, drafts.save, drafts.begin, complete]

  // The output lacks all that the input does.
  claim before drafts.save(output, _) { is_as_private(output, from) }
  claim before drafts.begin(output, _) { is_as_private(output, from) }

  at_start = to.as_private_as(from)
  packed = from.read()
  if from.is_same_file(to.place) { fail OutputIsInput {} }
  to.check_time_of(from)
  output = at_start.as_private_as(from)
  if archive.parts_of(packed) is :scan(scan)
      and drafts.begin(output, scan.original_size()) is some(draft) {
    complete(draft, scan)
    return
  }

  drafts.save(output, archive.unpack(packed))
}

pub fn finish(draft: Draft, scan: Scan) {
  claim before Draft.publish(_) { Scan.restore returned _ }
  claim never uses files except [Draft.write, Draft.publish, Draft.discard]

  draft.publish_after(() => scan.restore((at, part) => draft.write(at, part)))
}

// This is quicker than `finish`, but only main's own task can call it.
pub fn finish_alone(draft: Draft, scan: Scan) {
  claim before Draft.publish(_) { Scan.restore_while returned _ }
  claim never uses files except [Draft.write, Draft.sync_so_far, Draft.publish, Draft.discard]

  crew.spread_out()
  draft.publish_after(() => {
    scan.restore_while((at, part) => draft.write(at, part), () => draft.sync_so_far())
  })
}
