// The folder that pack-all or unpack-all writes to, and the new folders below it.
import file_details
import io
import system { Disk }
import unix { FileInfo }
import ./permissions { Privacy, TooOpen, Withheld, keeps_to, was_allowed }
import ./places { Place }

// `new_folders` has those that were missing at the start, and what their counterparts withhold.
pub type Destination { top: Path, new_folders: Map<Text, Privacy> }

pub data NewFolder { path: Text, privacy: Privacy }

// `counterparts` has each of the input's folders. If `top` is missing it's made now, as that's the
// only way to know that it can be. `tidy` removes it again if it wasn't needed.
pub fn Destination.open(top: Path, counterparts: Map<Text, Privacy>) -> Destination {
  claim never uses files except [files.read, make]

  var new_folders = copy counterparts
  match io.stat(top) {
    none =>
      make(top, NewFolder { path: "", privacy: counterparts.get("") else panic("it was listed") })
    some(found) if found.kind is not :folder => fail io.error(top, :not_folder)
    else => new_folders.retain((path, _) => is_missing(:below(top, path)))
  }

  Destination { top, new_folders }
}

// If the lookup fails, so will those of the outputs there.
fn is_missing(place: Place) -> Bool {
  (place.stat() is none) catch _ { false }
}

// Returns the new folders on the way to an output, from the top down.
pub fn Destination.new_folders_above(self, output: Str) -> List<NewFolder> {
  places.folders_above(output).filter_map(path => {
    @new_folders.get(path).map(privacy => NewFolder { path, privacy })
  })
}

// Makes the folders, unless another output already has, and fails if any isn't as private as its
// counterpart.
pub fn provide(top: Path, folders: [NewFolder]) {
  claim never uses files except [files.read, places.open_folder, make]

  for folder in folders {
    place = Place.below(top, folder.path)
    if place.stat() is none { make(top, folder) }
    found = place.metadata() else fail place.error(:missing)
    if found.kind is not :folder { fail place.error(:not_folder) }
    if keeps_to(found.mode, folder.privacy.strictest()) { continue }
    made = places.open_folder(top, folder.path)
    if not keeps_to(found.mode, folder.privacy.withheld_from(made.handle)) { fail TooOpen {} }
  }
}

fn make(top: Path, folder: NewFolder) {
  // A sample stays private and empty, and never takes a name.
  claim before Disk.draft(_, _, _, mode) { mode == 0o600 }
  claim Disk.write_at never called and Disk.publish never called

  claim before file_details.make_folder(_, mode, _) { was_allowed(mode, folder.privacy) }
  claim before io.Folder.make_folders(_, _, mode, _) {
    mode is some(bits) and was_allowed(bits, folder.privacy)
  }

  // If there's no sample, the folder has just been made, or making it will say what's wrong.
  withheld = withheld_from_folder(top, folder) catch _ { folder.privacy.strictest() }
  allowed = 0o777 & ~withheld
  if not folder.path.is_empty() {
    return io.Folder.open_to_edit(top).make_folders(folder.path, allowed)
  }

  // Another run may have just made it.
  file_details.make_folder(top, allowed) catch e {
    if e.reason is not :exists or io.stat(top)?.kind != :folder { fail e }
  }
}

// A new folder gets the group and the access list that a file would get in its place.
fn withheld_from_folder(top: Path, folder: NewFolder) -> Withheld {
  (parent, name) = if folder.path.is_empty() {
    :ok(above) = FileInfo.open_parent(top, :manage) else fail io.error(top, :denied)
    (above, (top.name() else fail io.error(top, :invalid)).bytes)
  } else {
    (above, last_name) = places.split(folder.path)
    (places.open_folder(top, above).into_handle(), system.raw_name_bytes(last_name))
  }

  folder.privacy.withheld_from_new(() => match Disk.draft(parent, name, :any_file, 0o600) {
    :ok(sample) => sample
    :failed(reason) => fail io.error(top, reason)
  })
}

// Removes the new folders that are still empty. One that won't go does no harm, so it's left.
pub fn Destination.tidy(self, failed_outputs: [Text]) {
  claim never uses files except [
    files.read,
    io.Folder.open_to_edit,
    io.Folder.remove_folder_if_empty,
    io.remove_folder_if_empty,
  ]

  for output in failed_outputs {
    for folder in reverse @new_folders_above(output) {
      if folder.path.is_empty() { break }
      _ = io.Folder.open_to_edit(@top).remove_folder_if_empty(folder.path) catch _ { break }
    }
  }

  if @new_folders.has("") {
    _ = io.remove_folder_if_empty(@top) catch _ { false }
  }
}
