// Saves a file that several cores write at once. As with `io.save`, the bytes go to a hidden file
// beside it, which only takes its name once it's complete and synced.
import io
import system { Disk, OpenFile }
import tasks
import unix { FileInfo }

pub type Draft { path: Path, folder: OpenFile, file: OpenFile }

// Returns none for anything out of the ordinary, such as a link, a device or a name that's taken.
// `io.save` and `io.save_new` know what to do, or to say, about those.
pub fn begin(path: Path, may_replace: Bool, size: Size) -> Draft? {
  claim before Disk.draft(_, _, overwrite, _) { may_replace or overwrite is :nothing }

  // The draft takes the place of the very file that the path leads to, so what the caller has found
  // out about the path is true of that file.
  claim before Disk.draft(_, name, _, _) {
    not path.bytes.ends_with("/")
      and (path.name() is some(last_name) and name == last_name.bytes)
      and FileInfo.open_parent(path, _) returned :ok(_)
  }

  // A lookup finds nothing at crown/ if crown is a file, yet that path's last name is crown.
  if path.encoded().ends_with("/") { return none }
  found = io.stat_no_follow(path) catch _ { return none }
  if found is some(stat) and (not may_replace or stat.kind is not :file) { return none }
  name = try path.name()
  :ok(folder) = FileInfo.open_parent(path, :manage) else return none
  overwrite: system.Overwrite = if may_replace { :writable } else { :nothing }
  :ok(file) = Disk.draft(folder, name.bytes, overwrite, none) else return none

  // This only makes the writes quicker. If the disk is full, they'll say so.
  if size > 0 { _ = Disk.reserve(file, 0, size) }
  Draft { path, folder, file }
}

pub fn Draft.write(self, at: Size, bytes: [u8]) {
  @file.write_at(at, bytes) catch reason { fail io.error(@path, reason) }
}

// Sends what has been written so far to the disk, so that less is left for `publish` to wait for.
pub fn Draft.sync_so_far(self) {
  _ = tasks.sleep(100us)
  if Disk.sync(@file, false) is :failed(reason) { fail io.error(@path, reason) }
}

pub fn Draft.publish(self) {
  claim before Disk.publish(_, _, _) { Disk.sync returned :done }

  if Disk.sync(@file, true) is :failed(reason) { fail io.error(@path, reason) }
  match Disk.publish(@file, false, false) {
    :done => io.sync_parent(@path)
    :failed(reason) => fail io.error(@path, reason)
    :canceled => fail io.error(@path, :canceled)
    else => fail io.error(@path, :busy)
  }
}

// If this fails, the hidden file stays until the next save of the same name.
pub fn Draft.discard(self) { _ = Disk.unlink(@file) }
