// Keeps an output as private as its input.
import file_details { Opened }
import io
import system { Disk, OpenFile }
import unix { FileControl, FileInfo, Metadata }
import ./places { Place }

// The permissions for group and others that an output may not have, as bits of a mode.
pub type Withheld = Int where 0 <= it <= 0o077

// The output's disk sets modes by itself, as FAT does, and won't withhold what it should.
pub data TooOpen {}

pub TooOpen is Shown {
  fn text(self) -> LogLine { "the output's disk can't keep it as private as the input" }
}

// What an input withholds from an output that's in the input's own group.
pub data Privacy { withheld: Withheld = 0, group: Int = 0 }

// What it withholds from an output in any other group.
pub fn Privacy.strictest(self) -> Withheld { evened(@withheld) }

// Withholds from both group and others whatever is withheld from either.
fn evened(withheld: Withheld) -> Withheld {
  // So an output only gives what the input gives everyone, and it may give all of that.
  claim result / 8 == result % 8 and result % 8 == ((withheld / 8) | (withheld % 8))
  claim (withheld & ~result) == 0

  0o011 * ((withheld >> 3 | withheld) & 0o007)
}

// A pipe or a device withholds nothing. Nor does a missing file, which can't be read either.
pub fn privacy_of(input: Place) -> Privacy {
  claim if succeeds {
    any Place.metadata(place) returned found {
      place == input
        and if found is some(file) and file.kind is :file {
          lacks = 0o077 - file.mode % 0o100
          result.group == file.group
            and (result.withheld == lacks or result.withheld == evened(lacks))
        } else {
          result.withheld == 0
        }
    }
  }

  found = input.metadata() else return Privacy {}
  if found.kind is not :file { return Privacy {} }
  privacy_given(found, () => has_list(input.open()))
}

// With an access list, a mode's middle bits only limit the list, and may give the group nothing.
pub fn privacy_given(found: Metadata, has_a_list: fn() -> Bool fails io.Error) -> Privacy {
  lacks: Withheld = ~found.mode & 0o077
  withheld = if evened(lacks) != lacks and has_a_list() { evened(lacks) } else { lacks }
  Privacy { withheld, group: found.group }
}

// For an input that has been looked at twice.
pub fn Privacy.together_with(self, later: Privacy) -> Privacy {
  earlier = if @group == later.group { @withheld } else { @strictest() }
  Privacy { ..later, withheld: earlier | later.withheld }
}

// What's withheld from this output, given whom its mode's middle bits let in.
pub fn Privacy.withheld_from(self, output: OpenFile) -> Withheld {
  claim if succeeds {
    result == @strictest()
      or (result == @withheld and any file_details.metadata_of<OpenFile>(file) returned found {
        identical(file, output) and found.group == @group
      })
  }

  if @withheld == @strictest() or file_details.metadata_of(output).group != @group {
    return @strictest()
  }

  if has_list(output) and lets_in_another(list_of(output), @group) {
    @strictest()
  } else {
    @withheld
  }
}

// Likewise for one that's yet to be made. Its group and its list are up to its folder and its disk,
// and narrowing it afterward would be too late. So they're read from a sample: an empty, private
// draft in its place.
pub fn Privacy.withheld_from_new(self, make_sample: fn() -> OpenFile fails io.Error) -> Withheld {
  if @withheld == @strictest() { return @strictest() }
  sample = make_sample()
  withheld = @withheld_from(sample) catch e {
    _ = Disk.unlink(sample)
    fail e
  }

  _ = Disk.unlink(sample)
  withheld
}

pub fn keeps_to(mode: Int, withheld: Withheld) -> Bool { (mode & withheld) == 0 }

// A disk that ignores modes may call every file executable, which lets nobody in.
fn is_private_enough(mode: Int, withheld: Withheld) -> Bool { keeps_to(mode, withheld & 0o066) }

// Fails if the file can be read or written by anyone from whom that's withheld.
pub fn check(file: any Opened, withheld: Withheld) {
  claim if succeeds {
    any file_details.metadata_of(_) returned found { (found.mode & withheld & 0o066) == 0 }
  }

  if not is_private_enough(file_details.metadata_of(file).mode, withheld) { fail TooOpen {} }
}

// Narrows the mode of a file that's kept, that will be written in place, or that's a copy's draft.
pub fn narrow(file: any Opened, withheld: Withheld) {
  claim before file_details.set_metadata(mode: mode) {
    mode is some(bits) and keeps_to(bits, withheld)
  }

  claim never uses files except [files.read, file_details.set_metadata]

  mode = file_details.metadata_of(file).mode
  if keeps_to(mode, withheld) { return }
  file_details.set_metadata(file, mode: mode & ~withheld) catch e {
    if not (is_refusal(e) and is_private_enough(mode, withheld)) { fail e }
  }

  check(file, withheld)
}

// Some disks that ignore modes refuse to set one, and others pretend to.
fn is_refusal(failure: io.Error) -> Bool { failure.reason is :denied | :unsupported }

// Gives a private draft what `io.save` keeps of the file at `place`, apart from what's withheld.
// That's its owner, group, mode, access list and other attributes.
pub fn inherit(draft: OpenFile, place: Place, privacy: Privacy) {
  claim before file_details.copy_permissions(_, _, mask) { keeps_to(mask, privacy.strictest()) }
  claim before file_details.set_metadata(mode: mode) {
    if mode is some(bits) { was_allowed(bits, privacy) }
  }

  claim never uses files except [
    files.read,
    Place.open_to_write,
    file_details.copy_permissions,
    file_details.set_metadata,
    FileControl.set_attribute,
  ]

  // Nothing is written to the old file. But this refuses what a save does: a file that's read-only,
  // or that another user may have planted in a folder such as /tmp.
  replaced = place.open_to_write()
  names = file_details.attributes(replaced) catch io.Error { reason: :unsupported, .. } { [] }
  for name in names { copy_attribute(replaced, draft, name) }
  copy_access(replaced, draft, privacy, names.has(access_list)) catch e {
    // A draft that didn't come out private is on a disk that ignores modes, and `check` judges it.
    if not is_refusal(e) or keeps_to(file_details.metadata_of(draft).mode, 0o077) { fail e }
  }
}

// The draft may not be able to keep the group, so its mode comes last.
fn copy_access(replaced: io.File, draft: OpenFile, privacy: Privacy, has_a_list: Bool) {
  found = file_details.metadata_of(replaced)
  if has_a_list {
    // `copy_permissions` would set the list as it is, which widens the mode for a moment.
    file_details.set_metadata(draft, group: found.group)
    file_details.set_metadata(draft, user: found.user) catch io.Error { reason: :denied, .. } {}
    list = closed(list_of(replaced.handle))
    if FileControl.set_attribute(draft, access_list, list) is :failed(reason) {
      fail replaced.error(reason)
    }
  } else if not file_details.copy_permissions(replaced, draft, 0o777 & ~privacy.strictest()) {
    fail replaced.error(:denied)
  }

  file_details.set_metadata(draft, mode: found.mode & 0o777 & ~privacy.withheld_from(draft))
}

// Whether a mode suits any group, or else the one that the output or its sample was found to have.
pub spec fn was_allowed(mode: Int, privacy: Privacy) -> Bool {
  keeps_to(mode, privacy.strictest())
    or (keeps_to(mode, privacy.withheld)
      and any Privacy.withheld_from(asked, _) returned withheld {
        asked == privacy and keeps_to(mode, withheld)
      })
}

// As in `io.save`, an attribute that can't be copied is left out. So are the system's, which can
// change the mode, and those that vouch for the old contents.
fn copy_attribute(from: io.File, to: OpenFile, name_bytes: [u8]) {
  name = name_bytes.utf8() else return
  if name.starts_with("system.")
      or name is "security.capability" | "security.evm" | "security.ima" {
    return
  }

  if FileInfo.get_attribute(from.handle, name) is :ok(value) {
    _ = FileControl.set_attribute(to, name, value)
  }
}

// Linux keeps an access list as a 4-byte version, and then 8 bytes for each entry: a 2-byte tag, 2
// bytes of permissions and an id. The tags 0x10 and 0x20 hold the mode's bits for group and others.
const access_list = "system.posix_acl_access"

pub fn has_list(file: any Opened) -> Bool {
  file_details.attributes(file).has(access_list) catch io.Error { reason: :unsupported, .. } {
    false
  }
}

fn list_of(file: OpenFile) -> List<u8> {
  match FileInfo.get_attribute(file, access_list) {
    :ok(list) => list
    :failed(reason) => fail io.Error { path: access_list, reason }
  }
}

// Whether a list gives anything to a group other than this one. The tag 8 names a group.
fn lets_in_another(list: [u8], group: Int) -> Bool {
  list[4..].chunks(8).any(entry => {
    entry.load_le16(0) == 8 and entry.load_le16(2) != 0 and Int(entry.load_le32(4)) != group
  })
}

// Returns an access list that lets only the owner in, until the file's mode is set.
fn closed(take list: List<u8>) -> List<u8> {
  for at in 4..list.size by 8 {
    if list.load_le16(at) is 0x10 | 0x20 { list.store_le16(at + 2, 0) }
  }

  list
}
