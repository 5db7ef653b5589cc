// Deletes an original, once it's certain that nothing is lost with it.
import file_details
import io
import system { Disk, FileTime, OpenFile }
import ./comparing
import ./damage { Damage }
import ./marks
import ./places

// What's left of an original once it's removed.
pub table Substitute | noun: LogLine | shortfall: LogLine           | has_same_name: Bool {
  packed_file        | "packed file" | "doesn't restore it now"     | false
  plain_copy         | "copy"        | "doesn't have its bytes now" | true
}

fn Substitute.holds(self, output: io.File, original: io.File) -> Bool {
  match self {
    :packed_file => comparing.restores_file(output.read_all(), original) catch Damage(_) { false }
    :plain_copy => comparing.have_same_bytes(output, original)
  }
}

// Why an original stays.
pub type Kept =
  | changed
  | open
  | may_be_open
  | not_held(Substitute)
  | not_durable(Substitute)
  | own_copy
  | other_input
  | other_run

pub Kept is Shown {
  fn text(self) -> LogLine {
    reason: LogLine = match self {
      :changed => "it has changed since it was read"
      :open => "it's open for writing"
      :may_be_open => "it's recent, and the system can't tell whether it's open for writing"
      :not_held(substitute) => "its {substitute.noun} {substitute.shortfall}"
      :not_durable(substitute) => "its {substitute.noun}'s disk can't sync a folder"
      :own_copy => "its copy is the file itself"
      :other_input => "its output is another input"
      :other_run => "another run relies on it, or is removing its output"
    }

    if self is :may_be_open { return "{reason}, so it wasn't removed: try again later" }
    "{reason}, so it wasn't removed"
  }
}

// A writer that can't be seen is taken to pause for no longer than this.
const longest_pause = 10m

// An original below `from`, what it was like before it was read, and its output below `to`.
pub data Pair {
  from: Path,
  original: Text,
  seen: io.Stat,
  to: Path,
  output: Text,
  substitute: Substitute,
}

// This takes nothing on trust from the packing. A file that was found to be the same may never have
// been synced, and either file may have been changed since.
pub fn remove(pair: Pair) {
  // Just the original is removed.
  claim never uses files except [
    files.read,
    places.open_folder,
    marks.reserve,
    io.File.sync,
    sync_name,
    io.Folder.remove,
  ]
  claim before io.Folder.remove(folder, name, _) { is_at(folder, name, pair.from, pair.original) }

  // Its output has been synced with its name, and read back, and restores it or has its bytes.
  claim before io.Folder.remove(_, _, _) {
    sync_name(pair.to, pair.output, _) returned _
      and if pair.substitute is :plain_copy { has_a_copy(pair) } else { has_a_packed_file(pair) }
  }

  // A copy lies in another folder, so what's removed is never the copy itself.
  claim before io.Folder.remove(folder, _, _) {
    pair.substitute is :packed_file or any io.Folder.stat(home, own) returned some(here) {
      own == ""
        and identical(home, folder)
        and any io.Folder.stat(store, path) returned some(there) {
          path == ""
            and is_at(store, places.split(pair.output).1, pair.to, pair.output)
            and (here.device, here.inode) != (there.device, there.inode)
        }
    }
  }

  // Both have been reserved against other runs, and the output has been found in place since.
  claim before io.Folder.remove(folder, name, _) {
    (any marks.reserve(home, going, store, needed) returned true {
      identical(home, folder) and going == name and is_at(store, needed, pair.to, pair.output)
    })
      and after marks.reserve(_, _, store, needed) returned _ {
        any io.Folder.stat(looked_in, looked_at) returned some(_) {
          identical(looked_in, store) and looked_at == needed
        }
      }
  }

  // Since that comparison, it's been found to be as it was, and to have no writer. If the system
  // can't tell, it has been left alone for long enough.
  claim before io.Folder.remove(folder, name, _) {
    (after comparing.restores_file(_, _) returned _ { is_at_rest(folder, name, pair.seen) })
      and after comparing.have_same_bytes(_, _) returned _ { is_at_rest(folder, name, pair.seen) }
  }

  // Both folders are held open, so that as few calls as possible follow the last look at each file,
  // and their marks last until the end.
  ((parent, name), (output_parent, output_name)) =
    (places.split(pair.original), places.split(pair.output))
  (folder, store) =
    (places.open_folder(pair.from, parent), places.open_folder(pair.to, output_parent))

  // A writer that's there now could finish unnoticed through a mapping, after the comparison.
  check_no_writer(folder, name, pair.seen.modified)
  output = store.open(output_name)
  before = output.stat()
  if pair.substitute.has_same_name and is_own_copy(folder, store, output, pair.seen) {
    fail Kept.own_copy
  }

  if not marks.reserve(folder, name, store, output_name) { fail Kept.other_run }
  output.sync()
  sync_name(pair.to, pair.output, :not_durable(pair.substitute))

  original = folder.open(name)
  is_held = pair.substitute.holds(output, original)
  is_in_place = store.stat(output_name) == before
  check_no_writer(folder, name, pair.seen.modified)
  if folder.stat(name) != pair.seen { fail Kept.changed }
  if not (is_held and is_in_place) { fail Kept.not_held(pair.substitute) }

  // If a power cut brings it back, no harm is done. A sync could only fail with it already gone.
  folder.remove(name, durable: false)
}

fn check_no_writer(folder: io.Folder, name: Str, modified: FileTime) {
  match folder.is_open_for_writing(name) {
    some(is_open) => if is_open { fail Kept.open }
    none => if is_recent(modified, Clock.now()) { fail Kept.may_be_open }
  }
}

// A time after now counts too, since a share's clock may be ahead.
fn is_recent(time: FileTime, now: Moment) -> Bool {
  FileTime.of(now - longest_pause) <= time <= FileTime.of(now + longest_pause)
}

// A copy has its original's name, so in one folder they're one file. They may be in two folders as
// well, if a mount shows it twice. But a hard link is a copy that will outlast the removal.
fn is_own_copy(folder: io.Folder, store: io.Folder, output: io.File, original: io.Stat) -> Bool {
  here = folder.stat() else fail folder.error("", :missing)
  there = store.stat() else fail store.error("", :missing)
  here.is_same_file(there)
    or (output.stat().is_same_file(original) and file_details.metadata_of(output).links < 2)
}

spec fn has_a_packed_file(pair: Pair) -> Bool {
  any io.File.read_all(packed, _) returned bytes {
    is_synced_output(packed, pair)
      and any comparing.restores_file(compared, original) returned true {
        compared == bytes and was_opened(original, pair.from, pair.original)
      }
  }
}

spec fn has_a_copy(pair: Pair) -> Bool {
  any comparing.have_same_bytes(output, original) returned true {
    is_synced_output(output, pair) and was_opened(original, pair.from, pair.original)
  }
}

spec fn is_synced_output(file: io.File, pair: Pair) -> Bool {
  was_opened(file, pair.to, pair.output)
    and any io.File.sync(synced) returned _ { identical(synced, file) }
}

spec fn is_at_rest(folder: io.Folder, name: Str, seen: io.Stat) -> Bool {
  (any io.Folder.stat(looked_in, looked_at) returned some(found) {
    identical(looked_in, folder) and looked_at == name and found == seen
  })
    and any io.Folder.is_open_for_writing(asked_in, asked_of) returned answer {
      identical(asked_in, folder)
        and asked_of == name
        and (answer == false
          or answer is none and any Clock.now() returned now { not is_recent(seen.modified, now) })
    }
}

spec fn is_at(folder: io.Folder, name: Str, top: Path, path: Str) -> Bool {
  name == places.split(path).1 and any places.open_folder(root, parent) returned opened {
    root == top and parent == places.split(path).0 and identical(opened, folder)
  }
}

spec fn was_opened(file: io.File, top: Path, path: Str) -> Bool {
  any io.Folder.open(folder, name) returned opened {
    identical(opened, file) and is_at(folder, name, top, path)
  }
}

// Syncs each folder on the way to a file, since whoever made one may not have.
fn sync_name(top: Path, path: Str, if_impossible: Kept) {
  for above in places.folders_above(path) {
    folder = places.open_folder(top, above)
    if not sync(folder.handle, top) { fail if_impossible }
  }

  // Those above `top` may be another user's, or on another disk, and then aren't ours to sync.
  for end, byte in top.encoded().bytes {
    if end > 0 and byte != '/' { continue }
    match Disk.open_above(:path(top), end) {
      :ok(folder) => _ = sync(folder, top)
      :failed(:denied | :invalid) => {}
      :failed(reason) => fail io.error(top, reason)
    }
  }
}

// Returns false if the disk has no way to sync it, which `io.sync` would pass over.
fn sync(folder: OpenFile, top: Path) -> Bool {
  match Disk.sync(folder, true) {
    :done => true
    :failed(:invalid | :unsupported | :read_only) => false
    :failed(reason) => fail io.error(top, reason)
  }
}
