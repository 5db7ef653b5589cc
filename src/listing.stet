// Finds a command's inputs, before any of them is worked on.
import file_details
import io
import ./access_lists
import ./permissions { Privacy }
import ./places { Place }
import ./report { Line }

// `path` is below the folder that was listed.
pub data Input { path: Text, size: Int }

// `folders` has what each folder withholds, and "" is the top one. `whole_folders` has those
// whose other files are inputs too, by their device and inode, since a folder may have many names.
pub data Listing {
  inputs: List<Input> = [],
  folders: Map<Text, Privacy> = Map(),
  whole_folders: Map<(Int, Int), Text> = Map(),
  unreadable: List<Line> = [],
  ignored: Size = 0,
}

// Lists the files at any depth that have one of the endings, and if asked, the other plain files
// too. Fails if `top` itself can't be read.
pub fn list(top: Path, endings: [Str], takes_others: Bool) -> Listing {
  root = io.Folder.open_to_read(top)
  var listing = Listing {}
  var waiting = listing.add_folder(root, "", endings, takes_others)
  while waiting.pop() is some(path) {
    waiting.append(listing.add_folder(root, path, endings, takes_others)) catch e {
      listing.unreadable.push(Line { path, outcome: :failed("{e}") })
    }
  }

  listing
}

// Returns the folder's subfolders. If it fails, it has added nothing.
fn Listing.add_folder(
  edit self,
  root: io.Folder,
  folder: Str,
  endings: [Str],
  takes_others: Bool,
) -> List<Text> {
  own = file_details.metadata_in(root, folder) else fail root.error(folder, :missing)
  var found = Listing {}, subfolders = List<Text>()
  for name in root.list_names(folder) {
    if name.starts_with(".") {
      found.ignored += 1
      continue
    }

    path = if folder.is_empty() { copy name } else { "{folder}/{name}" }
    stat = root.stat(path) catch e {
      // A folder may let its names be listed, but not looked up.
      if e.reason is :denied { fail root.error(folder, :denied) }
      found.unreadable.push(Line { path, outcome: :failed("{e}") })
      continue
    }

    // A name that's listed but missing may be a damaged disk's, so it's left to fail in its turn.
    match stat?.kind {
      some(:folder) => subfolders.push(path)
      some(:file) | none if takes_others or has_ending(name, endings) => {
        found.inputs.push(Input { path, size: stat?.size else 0 })
      }
      else => found.ignored += 1
    }
  }

  @folders[folder] = permissions.privacy_given(own, () => {
    if folder.is_empty() {
      access_lists.has_list(root)
    } else {
      access_lists.has_list(root.subfolder(folder))
    }
  })

  if takes_others { @whole_folders[(own.device, own.inode)] = folder }
  @inputs.append(take found.inputs)
  @unreadable.append(take found.unreadable)
  @ignored += found.ignored
  subfolders
}

// If this is a folder whose other files are inputs, returns its path in the listing.
pub fn Listing.whole_folder_at(self, place: Place) -> Text? {
  if @whole_folders.is_empty() { return none }
  found = try place.stat()
  @whole_folders.get((found.device, found.inode))
}

// Leaves out the other files at any depth below a subfolder.
pub fn Listing.ignore_others_in(edit self, subfolder: Str, endings: [Str]) {
  (prefix, count) = ("{subfolder}/", @inputs.size)
  @inputs.retain(input => not input.path.starts_with(prefix) or has_ending(input.path, endings))
  @ignored += count - @inputs.size
  @whole_folders.retain((_, path) => not "{path}/".starts_with(prefix))
}

pub fn has_ending(name: Str, endings: [Str]) -> Bool {
  endings.any(ending => name.lower_ascii().ends_with(ending))
}
