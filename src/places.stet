// Where a file is: at a path that the user gave, or below a folder that the user gave.
import file_details
import io
import system { FsError }
import unix { Metadata }

pub type Place =
  | named(Path)                   // Links are followed.
  | below(top: Path, path: Text)  // No link below `top` is followed, even one that arrives later.

pub fn Place.stat(self) -> io.Stat? {
  claim if succeeds and self is :named(path) {
    any io.stat(seen) returned found { seen == path and found == result }
  }

  match self {
    :named(path) => io.stat(path)
    :below(top, path) => io.Folder.open_to_read(top).stat(path)
  }
}

pub fn Place.metadata(self) -> Metadata? {
  claim if succeeds and self is :named(path) {
    any file_details.metadata(seen, follows) returned found {
      seen == path and follows and found == result
    }
  }

  match self {
    :named(path) => file_details.metadata(path, true)
    :below(top, path) => file_details.metadata_in(io.Folder.open_to_read(top), path)
  }
}

pub fn Place.is_same_file(self, other: Place) -> Bool {
  claim if succeeds and not result and (self, other) is (:named(first), :named(second)) {
    io.is_same_file(first, second) returned false
  }

  if (self, other) is (:named(first), :named(second)) { return io.is_same_file(first, second) }
  @stat() is some(first) and other.stat() is some(second) and first.is_same_file(second)
}

pub fn Place.read(self) -> List<u8> {
  claim if succeeds and self is :named(path) {
    any io.read(seen, _) returned bytes { seen == path and bytes == result }
  }

  match self {
    :named(path) => io.read(path)
    :below(top, path) => io.Folder.open_to_read(top).read(path)
  }
}

pub fn Place.open(self) -> io.File {
  match self {
    :named(path) => io.open(path)
    :below(top, path) => io.Folder.open_to_read(top).open(path)
  }
}

// Opens a plain file to read it, and to change its mode.
pub fn Place.open_to_manage(self) -> io.File {
  :below(top, path) = self else panic("only the commands on folders keep an output")
  io.Folder.open_to_edit(top).open(path)
}

// The file has to exist.
pub fn Place.open_to_write(self) -> io.File {
  match self {
    :named(path) => io.open_to_write(path, create: false)
    :below(top, path) => io.Folder.open_to_edit(top).open_to_write(path, create: false)
  }
}

pub fn Place.sync_parent(self) {
  match self {
    :named(path) => io.sync_parent(path)
    :below(top, path) => io.Folder.open_to_read(top).sync(split(path).0)
  }
}

pub fn Place.error(self, reason: FsError) -> io.Error {
  match self {
    :named(path) => io.error(path, reason)
    :below(top, path) => io.Error { path: "{top}/{path}", reason }
  }
}

// Returns the folder that a path below another is in, and its last name. "" is the top folder.
pub fn split(path: Str) -> (Str, Str) {
  if path.cut_last('/') is (folder, some(name)) { (folder, name) } else { ("", path) }
}

// For a/b/c, these are "", a and a/b.
pub fn folders_above(path: Str) -> List<Str> {
  var folders: List<Str> = [""]
  for at, byte in path.bytes {
    if byte == '/' { folders.push(path[..at]) }
  }

  folders
}

pub fn open_folder(top: Path, path: Str) -> io.Folder {
  root = io.Folder.open_to_edit(top)
  if path.is_empty() { root } else { root.subfolder(path) }
}
