// Keeps an output as private as its input.
import file_details { Opened }
import io
import system { OpenFile }
import unix { FileControl, FileInfo }
import ./places { Place }

// The permissions for group and others that an output may not have, as bits of a mode.
pub type Withheld = Int where 0 <= it <= 0o077

// The output's disk sets modes by itself, as FAT does, and won't withhold what it should.
pub data TooOpen {}

pub TooOpen is Shown {
  fn text(self) -> LogLine { "the output's disk can't keep it as private as the input" }
}

// A pipe or a device withholds nothing. Nor does a missing file, which can't be read either.
pub fn withheld_by(input: Place) -> Withheld {
  claim if succeeds {
    any Place.metadata(place) returned found {
      place == input
        and if found is some(file) and file.kind is :file {
          result + file.mode % 0o100 == 0o077
        } else {
          result == 0
        }
    }
  }

  found = input.metadata() else return 0
  if found.kind is :file { lacking(found.mode) } else { 0 }
}

pub fn lacking(mode: Int) -> Withheld { ~mode & 0o077 }

pub fn keeps_to(mode: Int, withheld: Withheld) -> Bool { (mode & withheld) == 0 }

// A disk that ignores modes may call every file executable, which lets nobody in.
fn is_private_enough(mode: Int, withheld: Withheld) -> Bool { keeps_to(mode, withheld & 0o066) }

// Fails if the file can be read or written by anyone from whom that's withheld.
pub fn check(file: any Opened, withheld: Withheld) {
  claim if succeeds {
    any file_details.metadata_of(_) returned found { (found.mode & withheld & 0o066) == 0 }
  }

  if not is_private_enough(file_details.metadata_of(file).mode, withheld) { fail TooOpen {} }
}

// Narrows the mode of a file that's kept, that will be written in place, or that's a copy's draft.
pub fn narrow(file: any Opened, withheld: Withheld) {
  claim before file_details.set_metadata(mode: mode) {
    mode is some(bits) and keeps_to(bits, withheld)
  }

  claim never uses files except [files.read, file_details.set_metadata]

  mode = file_details.metadata_of(file).mode
  if keeps_to(mode, withheld) { return }
  file_details.set_metadata(file, mode: mode & ~withheld) catch e {
    if not (is_refusal(e) and is_private_enough(mode, withheld)) { fail e }
  }

  check(file, withheld)
}

// Some disks that ignore modes refuse to set one, and others pretend to.
fn is_refusal(failure: io.Error) -> Bool { failure.reason is :denied | :unsupported }

// Gives a private draft what `io.save` keeps of the file at `place`, apart from what's withheld.
// That's its owner, group, mode, access list and other attributes.
pub fn inherit(draft: OpenFile, place: Place, withheld: Withheld) {
  claim before file_details.copy_permissions(_, _, mask) { keeps_to(mask, withheld) }
  claim before file_details.set_metadata(mode: mode) {
    if mode is some(bits) { keeps_to(bits, withheld) }
  }

  claim never uses files except [
    files.read,
    Place.open_to_write,
    file_details.copy_permissions,
    file_details.set_metadata,
    FileControl.set_attribute,
  ]

  // Nothing is written to the old file. But this refuses what a save does: a file that's read-only,
  // or that another user may have planted in a folder such as /tmp.
  replaced = place.open_to_write()
  names = file_details.attributes(replaced) catch io.Error { reason: :unsupported, .. } { [] }
  for name in names { copy_attribute(replaced, draft, name) }
  copy_access(replaced, draft, withheld, names.has(access_list)) catch e {
    // A draft that didn't come out private is on a disk that ignores modes, and `check` judges it.
    if not is_refusal(e) or keeps_to(file_details.metadata_of(draft).mode, 0o077) { fail e }
  }
}

fn copy_access(replaced: io.File, draft: OpenFile, withheld: Withheld, has_list: Bool) {
  if not has_list {
    if not file_details.copy_permissions(replaced, draft, 0o777 & ~withheld) {
      fail replaced.error(:denied)
    }

    return
  }

  // `copy_permissions` would set the list as it is, which widens the mode for a moment.
  found = file_details.metadata_of(replaced)
  file_details.set_metadata(draft, group: found.group)
  file_details.set_metadata(draft, user: found.user) catch io.Error { reason: :denied, .. } {}
  :ok(list) = FileInfo.get_attribute(replaced.handle, access_list) else fail replaced.error(:denied)
  if FileControl.set_attribute(draft, access_list, closed(list)) is :failed(reason) {
    fail replaced.error(reason)
  }

  file_details.set_metadata(draft, mode: found.mode & 0o777 & ~withheld)
}

// As in `io.save`, an attribute that can't be copied is left out. So are the system's, which can
// change the mode, and those that vouch for the old contents.
fn copy_attribute(from: io.File, to: OpenFile, name_bytes: [u8]) {
  name = name_bytes.utf8() else return
  if name.starts_with("system.")
      or name is "security.capability" | "security.evm" | "security.ima" {
    return
  }

  if FileInfo.get_attribute(from.handle, name) is :ok(value) {
    _ = FileControl.set_attribute(to, name, value)
  }
}

// Linux keeps an access list as a 4-byte version, and then 8 bytes for each entry: a 2-byte tag, 2
// bytes of permissions and an id. The tags 0x10 and 0x20 hold the mode's bits for group and others.
const access_list = "system.posix_acl_access"

// Returns an access list that lets only the owner in, until the file's mode is set.
fn closed(take list: List<u8>) -> List<u8> {
  for at in 4..list.size by 8 {
    if list.load_le16(at) is 0x10 | 0x20 { list.store_le16(at + 2, 0) }
  }

  list
}
