// The command line, and all reading and writing of files.
import cli
import io
import system
import ./archive
import ./damage { Damage }
import ./drafts { Draft }
import ./permissions { TooOpen, Withheld, withheld_by }
import ./records { Incomplete }
import ./summary
import ./v2/checking { Mismatch }
import ./v2/scans { Scan }
import ./v2/crew

// Packs files of loose triangles, and restores them byte for byte.
type Command =
  | pack(original: cli.File, packed: cli.File, Packing)  // compress a file
  | unpack(packed: cli.File, original: cli.File, Saving)  // restore a packed file
  | info(packed: cli.File)  // show where a packed file's bytes go, and its normals' recipes

data Packing {
  force: Bool,  // replace the output file if it exists
  as_is: Bool,  // pack the file even if it's incomplete
}

data Saving {
  force: Bool,  // replace the output file if it exists
}

Command is cli.Cli
Packing is cli.Cli { force as "-f --force" }
Saving is cli.Cli { force as "-f --force" }

type OutputIsInput {}

fn Command.input(self) -> cli.File {
  match self {
    :pack(file, _, _) | :unpack(file, _, _) | :info(file) => file
  }
}

fn run(command: Command) {
  // A command that's added later can't get round the rules on these two.
  claim never uses files except [files.read, pack, unpack]

  match command {
    :pack(original, packed, packing) => pack(original.path(), packed.path(), packing)
    :unpack(packed, original, saving) => unpack(packed.path(), original.path(), saving)
    :info(packed) => io.write_stdout(summary.describe(io.read(packed.path())))
  }
}

// The output is worked out in full and then saved in one step, so a failure leaves no part of it.
fn pack(from: Path, to: Path, packing: Packing) {
  // Nothing is replaced without --force, and the input never is.
  claim before drafts.save(output, _) { may_write(output, from, packing.force) }
  claim never uses files except [files.read, drafts.save]

  // The output lacks all that the input does.
  claim before drafts.save(output, _) { is_as_private(output, from) }

  // Only bytes that have been unpacked and compared are saved.
  claim before drafts.save(_, bytes) { was_checked(from, bytes) }

  // What's saved isn't a glimpse of a file that's still being written.
  claim before drafts.save(_, _) { stayed_the_same(from) }

  // Nor is it only the start of a file, unless the user asked for that.
  claim before drafts.save(_, bytes) { packing.as_is or holds_a_complete_file(bytes) }

  if io.is_same_file(from, to) { fail OutputIsInput {} }
  withheld = withheld_by(from)
  packed = read_and_pack(from, packing.as_is)
  drafts.save(output_for(from, to, packing.force, withheld), packed)
}

// `withheld` is from before the input was read. It's looked at again, since it may have been made
// private meanwhile, or replaced just before the reading.
fn output_for(from: Path, to: Path, force: Bool, withheld: Withheld) -> drafts.Output {
  drafts.Output { path: to, may_replace: force, withheld: withheld | withheld_by(from) }
}

spec fn may_write(output: drafts.Output, from: Path, force: Bool) -> Bool {
  (force or not output.may_replace) and io.is_same_file(from, output.path) returned false
}

spec fn is_as_private(output: drafts.Output, from: Path) -> Bool {
  withheld_by(from) returned _
    and every withheld_by(_) returned withheld { (withheld & ~output.withheld) == 0 }
}

spec fn was_checked(from: Path, packed: [u8]) -> Bool {
  archive.check_scan(packed, _, _) returned _ or any io.read(path, _) returned original {
    path == from and archive.restores(packed, original)
  }
}

// Whether a file that was packed whole was found to hold the same afterward. Only a pipe or a
// device is let off, since it can't be read twice. A scan's check reads the file again in any case.
spec fn stayed_the_same(from: Path) -> Bool {
  (any io.stat(path) returned some(stat) { path == from and stat.kind is not :file })
    or after archive.pack(original) returned _ {
      any io.read(path, _) returned again { path == from and again == original }
    }
}

// This goes by the header and the size that were packed, and not by another look at the input.
spec fn holds_a_complete_file(packed: [u8]) -> Bool {
  (any archive.parts_of(opened) returned parts {
    opened == packed
      and parts is :scan(scan)
      and records.is_complete(scan.header, scan.original_size())
  })
    or any io.read(_, _) returned original {
      archive.restores(packed, original) and records.is_complete(original, original.size)
    }
}

// A file that changes meanwhile is refused, since there's no telling whether its writer has
// finished. A write within a tick of the disk's clock, or through a mapping, leaves the time as it
// was. So the bytes are compared too, with a second reading.
fn read_and_pack(from: Path, as_is: Bool) -> List<u8> {
  before = io.stat(from) else fail io.error(from, :missing)
  if before.kind is not :file { return archive.pack(read_original(from, as_is)) }
  packed = pack_as_scan(from, before.size, as_is) else pack_whole(from, as_is)
  if io.stat(from) != before { fail io.error(from, :changed) }
  packed
}

fn read_original(from: Path, as_is: Bool) -> List<u8> {
  original = io.read(from)
  if not as_is { records.check_complete(original, original.size) }
  original
}

fn pack_whole(from: Path, as_is: Bool) -> List<u8> {
  original = read_original(from, as_is)
  packed = archive.pack(original)
  if io.read(from) != original { fail io.error(from, :changed) }
  packed
}

// Reads a scan a piece at a time. Returns none for any other file.
fn pack_as_scan(from: Path, size: Size, as_is: Bool) -> List<u8>? {
  if size < archive.least_scan_size { return none }
  crew.spread_out()
  file = io.open(from)
  packed = archive.pack_scan(size, (at, edit part) => {
    if file.read_at(at, edit part) < part.size { fail file.error(:changed) }
  }) catch Mismatch(mismatch) {
    if mismatch is :broken { panic("the packed file doesn't restore the original") }
    fail file.error(:changed)
  }

  // The header is taken from the result, since the file's own may have changed since it was read.
  if not as_is and packed is some(bytes) {
    :scan(scan) = archive.parts_of(bytes) else panic("it was packed as a scan")
    records.check_complete(scan.header, scan.original_size())
  }

  packed
}

// A scan is written as it's restored, to a draft that only gets its name once all of it has passed
// its checksums. Any other file is restored in full and then saved.
fn unpack(from: Path, to: Path, saving: Saving) {
  // Nothing is replaced without --force, and the input never is.
  claim before drafts.save(output, _) { may_write(output, from, saving.force) }
  claim before drafts.begin(output, _) { may_write(output, from, saving.force) }
  claim never uses files except [files.read, drafts.save, drafts.begin, fill_and_publish]

  // The output lacks all that the input does.
  claim before drafts.save(output, _) { is_as_private(output, from) }
  claim before drafts.begin(output, _) { is_as_private(output, from) }

  withheld = withheld_by(from)
  packed = io.read(from)
  if io.is_same_file(from, to) { fail OutputIsInput {} }
  output = output_for(from, to, saving.force, withheld)
  if archive.parts_of(packed) is :scan(scan)
      and drafts.begin(output, scan.original_size()) is some(draft) {
    crew.spread_out()
    fill_and_publish(draft, scan)
    return
  }

  drafts.save(output, archive.unpack(packed))
}

fn fill_and_publish(draft: Draft, scan: Scan) {
  claim before Draft.publish(_) { Scan.restore returned _ }
  claim never uses files except [Draft.write, Draft.sync_so_far, Draft.publish, Draft.discard]

  {
    scan.restore((at, part) => draft.write(at, part), () => draft.sync_so_far())
    draft.publish()
  } catch failure {
    draft.discard()
    fail failure
  }
}

fn main() -> u8 {
  command = cli.read<Command>("tripack") catch e { return cli.report(e) }
  run(command) catch failure {
    return match failure {
      Damage(damage) => {
        io.report(1, "tripack: {command.input()}: {system.unquoted_line(damage.message)}")
      }
      Incomplete(incomplete) => {
        detail = system.unquoted_line(incomplete.detail())
        io.report(
          2,
          "tripack: {command.input()}: it's incomplete: {detail}. To pack it anyway, use --as-is",
        )
      }
      OutputIsInput(_) => io.report(2, "tripack: the output is the same file as the input")
      TooOpen(_) => io.report(2, "tripack: the output's disk can't keep it as private as the input")
      io.Error(e) => io.report(2, "tripack: {e}")
    }
  }

  0
}
