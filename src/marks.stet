// Keeps one run from deleting a file while another deletes an original on the strength of it.
//
// A mark is a shared lock on one byte of a folder, which stands for a name there and a role. So it
// leaves no file behind, outlasts a replacement of the named file, and ends when the folder's
// handle is closed, even by a kill. Unlike a lock on the whole folder, it holds up no other name.
import io
import system { Disk }
import unicode
import xxh

type Role = going | needed

// Marks an original as going, and its output as needed. Returns false if the other role is marked
// for either. Each run marks before it looks, so of two that clash, at least one sees the other.
pub fn reserve(folder: io.Folder, original: Str, store: io.Folder, output: Str) -> Bool {
  claim before is_marked(_, _, _) {
    mark(_, _, :going) returned _ and mark(_, _, :needed) returned _
  }

  mark(folder, original, :going)
  mark(store, output, :needed)
  not is_marked(folder, original, :needed) and not is_marked(store, output, :going)
}

fn mark(folder: io.Folder, name: Str, role: Role) {
  if Disk.lock(folder.handle, byte_for(name, role), 1, :shared) is :failed(reason) {
    fail folder.error(name, reason)
  }
}

fn is_marked(folder: io.Folder, name: Str, role: Role) -> Bool {
  match Disk.is_locked(folder.handle, byte_for(name, role), 1) {
    :locked => true
    :unlocked => false
    :failed(reason) => fail folder.error(name, reason)
  }
}

// Names that a disk may take for one share their bytes.
fn byte_for(name: Str, role: Role) -> Int {
  2 * Int(xxh.xxh64(unicode.name_key(name)) >> 3) + Int(role)
}
