// Saves an output. As with `io.save`, the bytes go to a hidden file beside it, which only takes its
// name once it's complete and synced. But several cores can write that file at once, and it never
// has a permission that the input withholds.
import file_details
import io
import system { Disk, FileTime, OpenFile }
import tasks
import unix { FileInfo, Metadata }
import ./destinations
import ./inheritance
import ./outputs { Output }
import ./permissions { Privacy, keeps_to, was_allowed }
import ./places { Place }

// `place` is the output as the user named it, and `target` is where any link there leads.
pub type Draft {
  place: Place,
  target: Place,
  modified: FileTime?,
  folder: OpenFile,
  file: OpenFile,
}

// Where a draft will go, and the file that it will replace.
type Spot { target: Place, folder: OpenFile, name: List<u8>, replaced: Metadata? }

pub fn save(output: Output, bytes: [u8]) {
  // These bytes and no others go to this output, and it's only replaced if it may be.
  claim before begin(begun, _) { begun == output }
  claim before Draft.write(_, at, written) { at == 0 and written == bytes }
  claim before Draft.publish(_) { Draft.write returned _ }
  claim before io.save(path, written, _) {
    output.may_replace and output.place == :named(path) and written == bytes
  }

  claim never uses files except [begin, Draft.write, Draft.publish, Draft.discard, write_in_place]

  draft = begin(output, bytes.size) else return write_in_place(output, bytes)
  draft.publish_after(() => draft.write(0, bytes))
}

// `io.save` writes to a device, and refuses a folder or a pipe. But a name such as /dev/stdout may
// stand for a plain file that the shell has opened.
fn write_in_place(output: Output, bytes: [u8]) {
  claim before io.save(path, _, _) {
    open_and_narrow(path, output.privacy) returned _
      or any file_details.metadata(seen, follows) returned some(found) {
        seen == path
          and follows
          and (found.kind is not :file or keeps_to(found.mode, output.privacy.strictest()))
      }
  }

  claim never uses files except [files.read, open_and_narrow, io.save]

  :named(path) = output.place else fail output.place.error(:not_file)
  found = file_details.metadata(path, true) else fail io.error(path, :missing)
  if found.kind is :file and not keeps_to(found.mode, output.privacy.strictest()) {
    open_and_narrow(path, output.privacy)
  }

  io.save(path, bytes)
}

fn open_and_narrow(path: Path, privacy: Privacy) {
  file = io.open_to_write(path, create: false)
  permissions.narrow(file, privacy.withheld_from(file.handle))
}

// Returns none if the output may be replaced, but isn't a plain file.
pub fn begin(output: Output, size: Size) -> Draft? {
  claim if succeeds and result is none { output.may_replace }
  claim before begin_at(begun, _) { begun == output }
  claim if succeeds and result is not none { begin_at returned some(_) }
  claim never uses files except [destinations.provide, begin_at]

  {
    if output.place is :below(top, _) { destinations.provide(top, output.new_folders) }
    begin_at(output, size)
  } catch io.Error(e) {
    fail output.place.error(e.reason)
  }
}

// Returns none if the output may be replaced, but isn't a plain file.
fn find_spot(output: Output) -> Spot? {
  match output.place {
    :named(path) => spot_at(path, output.may_replace)
    :below(top, path) => spot_below(top, path, output.may_replace)
  }
}

fn spot_at(path: Path, may_replace: Bool) -> Spot? {
  target = if may_replace { file_details.resolve_link(path) } else { path }
  found = file_details.metadata(target, false)
  if found is not none and not may_replace { fail io.error(path, :exists) }

  // A lookup finds nothing at crown/ if crown is a file, yet that path's last name is crown.
  if target.encoded().ends_with("/") { fail io.error(path, :invalid) }
  name = target.name() else fail io.error(path, :invalid)
  if found is some(other) and other.kind is not :file { return none }
  match FileInfo.open_parent(target, :manage) {
    :ok(folder) => Spot { target: :named(target), folder, name: name.bytes, replaced: found }
    :failed(reason) => fail io.error(path, reason)
  }
}

// Below a folder, only a plain file is ever replaced.
fn spot_below(top: Path, path: Str, may_replace: Bool) -> Spot {
  (parent, name) = places.split(path)
  folder = places.open_folder(top, parent)
  found = file_details.metadata_in(folder, name)
  match found?.kind {
    none => {}
    some(:file) => if not may_replace { fail folder.error(name, :exists) }
    some(:link) => fail folder.error(name, :link)
    some(:folder) => fail folder.error(name, :is_folder)
    else => fail folder.error(name, :not_file)
  }

  Spot {
    target: :below(top, path),
    folder: folder.into_handle(),
    name: system.raw_name_bytes(name),
    replaced: found,
  }
}

fn begin_at(output: Output, size: Size) -> Draft? {
  claim before Disk.draft(_, _, overwrite, _) { output.may_replace or overwrite is :nothing }

  // The draft takes the place of the very file that the path leads to, so what the caller has found
  // out about the path is true of that file.
  claim before Disk.draft(_, name, _, _) {
    match output.place {
      :named(path) => any FileInfo.open_parent(target, _) returned :ok(_) {
        (target == path or file_details.resolve_link(path) returned target)
          and not target.bytes.ends_with("/")
          and (target.name() is some(last_name) and name == last_name.bytes)
      }
      :below(top, path) => places.open_folder(top, places.split(path).0) returned _
        and name == system.raw_name_bytes(places.split(path).1)
    }
  }

  // No call asks for a permission that's withheld, or inherits one from the file that's replaced.
  claim before Disk.draft(_, _, overwrite, mode) {
    mode is some(bits)
      and was_allowed(bits, output.privacy)
      and (overwrite is :nothing | :any_file
        or last file_details.metadata(_, _) returned some(replaced)
          and keeps_to(replaced.mode, output.privacy.strictest())
        or last file_details.metadata_in(_, _) returned some(entry)
          and keeps_to(entry.mode, output.privacy.strictest()))
  }

  claim before inheritance.inherit(_, _, privacy) { privacy == output.privacy }

  // Whatever the disk made of that, the draft is looked at before it holds anything.
  claim if succeeds and result is not none {
    any Privacy.withheld_from(privacy, _) returned withheld {
      privacy == output.privacy and permissions.check(_, withheld) returned _
    }
  }

  claim never uses files except [
    files.read,
    places.open_folder,
    Disk.draft,
    inheritance.inherit,
    Disk.reserve,
    Disk.unlink,
  ]

  Output { place, may_replace, privacy, modified, .. } = output
  Spot { target, folder, name, replaced: found } = try find_spot(output)
  file = match found {
    none => {
      overwrite: system.Overwrite = if may_replace { :any_file } else { :nothing }
      withheld = privacy.withheld_from_new(() => create(place, folder, name, overwrite, 0o600))
      mode = 0o666 & ~withheld
      prove keeps_to(mode, privacy.withheld)
      create(place, folder, name, overwrite, mode)
    }

    // With `:writable`, the system passes on the old file's permissions.
    some(replaced) if keeps_to(replaced.mode, privacy.strictest()) =>
      create(place, folder, name, :writable, 0o666 & ~privacy.strictest())

    // Those may be too wide, and someone could open the draft before they were narrowed, and read
    // it later. So it starts out private.
    some(_) => {
      private = create(place, folder, name, :any_file, 0o600)
      unlink_on_failure(private, () => inheritance.inherit(private, target, privacy))
      private
    }
  }

  unlink_on_failure(file, () => permissions.check(file, privacy.withheld_from(file)))

  // This only makes the writes quicker. If the disk is full, they'll say so.
  if size > 0 { _ = Disk.reserve(file, 0, size) }
  Draft { place, target, modified, folder, file }
}

fn unlink_on_failure<E>(file: OpenFile, work: fn() fails E) {
  work() catch failure {
    _ = Disk.unlink(file)
    fail failure
  }
}

// Like `io.save_new`, this waits for another run that's saving to a name that has to be new.
fn create(
  place: Place,
  folder: OpenFile,
  name: [u8],
  overwrite: system.Overwrite,
  mode: Int,
) -> OpenFile {
  loop {
    match Disk.draft(folder, name, overwrite, mode) {
      :ok(file) => return file
      :failed(:busy) if overwrite is :nothing => {
        if tasks.sleep(10ms) is not :woke { fail place.error(:canceled) }
      }
      :failed(reason) => fail place.error(reason)
    }
  }
}

pub fn Draft.write(self, at: Size, bytes: [u8]) {
  @file.write_at(at, bytes) catch reason { fail @place.error(reason) }
}

// For an input that has been made more private while its output was being written.
pub fn Draft.withhold(self, privacy: Privacy) {
  permissions.narrow(@file, privacy.withheld_from(@file)) catch io.Error(e) {
    fail @place.error(e.reason)
  }
}

// Sends what has been written so far to the disk, so that less is left for `publish` to wait for.
pub fn Draft.sync_so_far(self) {
  _ = tasks.sleep(100us)
  if Disk.sync(@file, false) is :failed(reason) { fail @place.error(reason) }
}

// If filling the draft or publishing it fails, it's discarded.
pub fn Draft.publish_after<E>(self, fill: fn() fails E) {
  {
    fill()
    @publish()
  } catch failure {
    @discard()
    fail failure
  }
}

pub fn Draft.publish(self) {
  claim before Disk.publish(_, _, _) { Disk.sync returned :done }

  if @modified is not none {
    file_details.set_metadata(@file, modified: @modified) catch e { fail @place.error(e.reason) }
  }

  if Disk.sync(@file, true) is :failed(reason) { fail @place.error(reason) }
  match Disk.publish(@file, false, false) {
    :done => @target.sync_parent() catch e { fail @place.error(e.reason) }
    :failed(reason) => fail @place.error(reason)
    :canceled => fail @place.error(:canceled)
    else => fail @place.error(:busy)
  }
}

// If this fails, the hidden file stays until the next save of the same name.
pub fn Draft.discard(self) { _ = Disk.unlink(@file) }
