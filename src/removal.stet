// Deletes an original, once it's certain that nothing is lost with it.
import io
import system { Disk, OpenFile }
import ./comparing
import ./damage { Damage }
import ./places

// Why an original stays.
pub table Kept | message: LogLine {
  changed      | "it has changed since it was read"
  open         | "it's open for writing"
  not_restored | "its packed file doesn't restore it now"
  not_durable  | "its packed file's disk can't sync a folder"
}

pub Kept is Shown {
  fn text(self) -> LogLine { "{@message}, so it wasn't removed" }
}

// An original below `from`, what it was like before it was read, and its packed file below `to`.
pub data Pair { from: Path, original: Text, seen: io.Stat, to: Path, packed: Text }

// This takes nothing on trust from the packing. A file that was found to be the same may never have
// been synced, and either file may have been changed since.
pub fn remove(pair: Pair) {
  // Both folders are held open, so that as few calls as possible follow the last look at each file.
  ((parent, name), (packed_parent, packed_name)) =
    (places.split(pair.original), places.split(pair.packed))
  (folder, store) =
    (places.open_folder(pair.from, parent), places.open_folder(pair.to, packed_parent))

  // A writer that's there now could finish unnoticed through a mapping, after the comparison.
  if folder.is_open_for_writing(name) == true { fail Kept.open }
  packed = store.open(packed_name)
  before = packed.stat()
  packed.sync()
  sync_name(pair.to, pair.packed)

  original = folder.open(name)
  is_restored = comparing.restores_file(packed.read_all(), original) catch Damage(_) { false }
  is_in_place = store.stat(packed_name) == before
  if folder.is_open_for_writing(name) == true { fail Kept.open }
  if folder.stat(name) != pair.seen { fail Kept.changed }
  if not (is_restored and is_in_place) { fail Kept.not_restored }

  // If a power cut brings it back, no harm is done. A sync could only fail with it already gone.
  folder.remove(name, durable: false)
}

// Syncs each folder on the way to a file, since whoever made one may not have.
fn sync_name(top: Path, path: Str) {
  for above in places.folders_above(path) {
    folder = places.open_folder(top, above)
    if not sync(folder.handle, top) { fail Kept.not_durable }
  }

  // Those above `top` may be another user's, or on another disk, and then aren't ours to sync.
  for end, byte in top.encoded().bytes {
    if end > 0 and byte != '/' { continue }
    match Disk.open_above(:path(top), end) {
      :ok(folder) => _ = sync(folder, top)
      :failed(:denied | :invalid) => {}
      :failed(reason) => fail io.error(top, reason)
    }
  }
}

// Returns false if the disk has no way to sync it, which `io.sync` would pass over.
fn sync(folder: OpenFile, top: Path) -> Bool {
  match Disk.sync(folder, true) {
    :done => true
    :failed(:invalid | :unsupported | :read_only) => false
    :failed(reason) => fail io.error(top, reason)
  }
}
