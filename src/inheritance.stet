// Passes a file's owner, permissions and attributes on to the draft that will replace it.
import file_details
import io
import system { OpenFile }
import unix { FileControl, FileInfo }
import ./access_lists
import ./permissions { Privacy, is_refusal, keeps_to, was_allowed }
import ./places { Place }

// Gives a private draft what `io.save` keeps of the file at `place`, apart from what's withheld.
// That's its owner, group, mode, access list and other attributes.
pub fn inherit(draft: OpenFile, place: Place, privacy: Privacy) {
  claim before file_details.copy_permissions(_, _, mask) { keeps_to(mask, privacy.strictest()) }
  claim before file_details.set_metadata(mode: mode) {
    if mode is some(bits) { was_allowed(bits, privacy) }
  }

  claim never uses files except [
    files.read,
    Place.open_to_write,
    file_details.copy_permissions,
    file_details.set_metadata,
    FileControl.set_attribute,
  ]

  // Nothing is written to the old file. But this refuses what a save does: a file that's read-only,
  // or that another user may have planted in a folder such as /tmp.
  replaced = place.open_to_write()
  names = file_details.attributes(replaced) catch io.Error { reason: :unsupported, .. } { [] }
  for name in names { copy_attribute(replaced, draft, name) }
  copy_access(replaced, draft, privacy, names.has(access_lists.attribute)) catch e {
    // A draft that didn't come out private is on a disk that ignores modes, and `check` judges it.
    if not is_refusal(e) or keeps_to(file_details.metadata_of(draft).mode, 0o077) { fail e }
  }
}

// The draft may not be able to keep the group, so its mode comes last.
fn copy_access(replaced: io.File, draft: OpenFile, privacy: Privacy, has_a_list: Bool) {
  found = file_details.metadata_of(replaced)
  if has_a_list {
    // `copy_permissions` would set the list as it is, which widens the mode for a moment.
    file_details.set_metadata(draft, group: found.group)
    file_details.set_metadata(draft, user: found.user) catch io.Error { reason: :denied, .. } {}
    access_lists.copy_closed(replaced, draft)
  } else if not file_details.copy_permissions(replaced, draft, 0o777 & ~privacy.strictest()) {
    fail replaced.error(:denied)
  }

  file_details.set_metadata(draft, mode: found.mode & 0o777 & ~privacy.withheld_from(draft))
}

// As in `io.save`, an attribute that can't be copied is left out. So are the system's, which can
// change the mode, and those that vouch for the old contents.
fn copy_attribute(from: io.File, to: OpenFile, name_bytes: [u8]) {
  name = name_bytes.utf8() else return
  if name.starts_with("system.")
      or name is "security.capability" | "security.evm" | "security.ima" {
    return
  }

  if FileInfo.get_attribute(from.handle, name) is :ok(value) {
    _ = FileControl.set_attribute(to, name, value)
  }
}
