// Reads and copies Linux's access lists, which can name users and groups that a mode can't.
//
// A list is an attribute of its file, and is little-endian. It has a 4-byte version, and then any
// number of entries:
//
//   2 bytes  a tag, which says whom the entry is for
//   2 bytes  their permissions
//   4 bytes  their id, if the tag is for a named user or group
import file_details { Opened }
import io
import system { OpenFile }
import unix { FileControl, FileInfo }

pub const attribute = "system.posix_acl_access"

const version_size = 4
const entry_size = 8
const permissions_start = 2
const id_start = 4

const named_group_tag = 0x08

// These two entries hold the mode's bits for group and others.
const mask_tag = 0x10
const others_tag = 0x20

pub fn has_list(file: any Opened) -> Bool {
  file_details.attributes(file).has(attribute) catch io.Error { reason: :unsupported, .. } { false }
}

// Whether the file has a list that gives anything to a group other than this one.
pub fn lets_in_another(file: OpenFile, group: Int) -> Bool {
  has_list(file) and list_of(file)[version_size..].chunks(entry_size).any(entry => {
    entry.load_le16(0) == named_group_tag
      and entry.load_le16(permissions_start) != 0
      and Int(entry.load_le32(id_start)) != group
  })
}

// Copies a file's list so that it lets only the owner in, until the other file's mode is set.
pub fn copy_closed(from: io.File, to: OpenFile) {
  var list = list_of(from.handle)
  for at in version_size..list.size by entry_size {
    tag = list.load_le16(at)
    if tag == mask_tag or tag == others_tag { list.store_le16(at + permissions_start, 0) }
  }

  if FileControl.set_attribute(to, attribute, list) is :failed(reason) { fail from.error(reason) }
}

fn list_of(file: OpenFile) -> List<u8> {
  match FileInfo.get_attribute(file, attribute) {
    :ok(list) => list
    :failed(reason) => fail io.Error { path: attribute, reason }
  }
}
