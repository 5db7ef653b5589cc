// Keeps an output as private as its input.
//
// An output loses each permission for group and others that its input lacks. But those bits only
// mean the same for both files if they let in the same people. So if the groups differ, the input
// has an access list, or the output's list names another group, the strictest reading applies: the
// input counts as giving group and others only what it gives both.
import file_details { Opened }
import io
import system { Disk, OpenFile }
import unix { Metadata }
import ./access_lists
import ./places { Place }

// The permissions for group and others that an output may not have, as bits of a mode.
pub type Withheld = Int where 0 <= it <= 0o077

// The output's disk sets modes by itself, as FAT does, and won't withhold what it should.
pub data TooOpen {}

pub TooOpen is Shown {
  fn text(self) -> LogLine { "the output's disk can't keep it as private as the input" }
}

// What an input withholds from an output that's in the input's own group.
pub data Privacy { withheld: Withheld = 0, group: Int = 0 }

// What it withholds from an output in any other group.
pub fn Privacy.strictest(self) -> Withheld { evened(@withheld) }

// Withholds from both group and others whatever is withheld from either.
fn evened(withheld: Withheld) -> Withheld {
  // So an output only gives what the input gives everyone, and it may give all of that.
  claim result / 8 == result % 8 and result % 8 == ((withheld / 8) | (withheld % 8))
  claim (withheld & ~result) == 0

  0o011 * ((withheld >> 3 | withheld) & 0o007)
}

// A pipe or a device withholds nothing. Nor does a missing file, which can't be read either.
pub fn privacy_of(input: Place) -> Privacy {
  claim if succeeds {
    any Place.metadata(place) returned found {
      place == input
        and if found is some(file) and file.kind is :file {
          lacks = 0o077 - file.mode % 0o100
          result.group == file.group
            and (result.withheld == lacks or result.withheld == evened(lacks))
        } else {
          result.withheld == 0
        }
    }
  }

  found = input.metadata() else return Privacy {}
  if found.kind is not :file { return Privacy {} }
  privacy_given(found, () => access_lists.has_list(input.open()))
}

// With an access list, a mode's middle bits only limit the list, and may give the group nothing.
pub fn privacy_given(found: Metadata, has_a_list: fn() -> Bool fails io.Error) -> Privacy {
  lacks: Withheld = ~found.mode & 0o077
  withheld = if evened(lacks) != lacks and has_a_list() { evened(lacks) } else { lacks }
  Privacy { withheld, group: found.group }
}

// For an input that has been looked at twice.
pub fn Privacy.together_with(self, later: Privacy) -> Privacy {
  claim result.group == later.group and (later.withheld & ~result.withheld) == 0

  // Nothing that an earlier look withheld is given back.
  claim every seen: Withheld {
    if (seen & ~@withheld) == 0 {
      ((if @group == later.group { seen } else { evened(seen) }) & ~result.withheld) == 0
    }
  }

  earlier = if @group == later.group { @withheld } else { @strictest() }
  Privacy { ..later, withheld: earlier | later.withheld }
}

// What's withheld from this output, given whom its mode's middle bits let in.
pub fn Privacy.withheld_from(self, output: OpenFile) -> Withheld {
  claim if succeeds {
    result == @strictest()
      or (result == @withheld and any file_details.metadata_of<OpenFile>(file) returned found {
        identical(file, output) and found.group == @group
      })
  }

  if @withheld == @strictest() or file_details.metadata_of(output).group != @group {
    return @strictest()
  }

  if access_lists.lets_in_another(output, @group) { @strictest() } else { @withheld }
}

// Likewise for one that's yet to be made. Its group and its list are up to its folder and its disk,
// and narrowing it afterward would be too late. So they're read from a sample: an empty, private
// draft in its place.
pub fn Privacy.withheld_from_new(self, make_sample: fn() -> OpenFile fails io.Error) -> Withheld {
  if @withheld == @strictest() { return @strictest() }
  sample = make_sample()
  withheld = @withheld_from(sample) catch e {
    _ = Disk.unlink(sample)
    fail e
  }

  _ = Disk.unlink(sample)
  withheld
}

pub fn keeps_to(mode: Int, withheld: Withheld) -> Bool { (mode & withheld) == 0 }

// A disk that ignores modes may call every file executable, which lets nobody in.
fn is_private_enough(mode: Int, withheld: Withheld) -> Bool { keeps_to(mode, withheld & 0o066) }

// Fails if the file can be read or written by anyone from whom that's withheld.
pub fn check(file: any Opened, withheld: Withheld) {
  claim if succeeds {
    any file_details.metadata_of(_) returned found { (found.mode & withheld & 0o066) == 0 }
  }

  if not is_private_enough(file_details.metadata_of(file).mode, withheld) { fail TooOpen {} }
}

// Narrows the mode of a file that's kept, that will be written in place, or that's a copy's draft.
pub fn narrow(file: any Opened, withheld: Withheld) {
  claim before file_details.set_metadata(mode: mode) {
    mode is some(bits) and keeps_to(bits, withheld)
  }

  claim never uses files except [files.read, file_details.set_metadata]

  mode = file_details.metadata_of(file).mode
  if keeps_to(mode, withheld) { return }
  file_details.set_metadata(file, mode: mode & ~withheld) catch e {
    if not (is_refusal(e) and is_private_enough(mode, withheld)) { fail e }
  }

  check(file, withheld)
}

// Some disks that ignore modes refuse to set one, and others pretend to.
pub fn is_refusal(failure: io.Error) -> Bool { failure.reason is :denied | :unsupported }

// Whether a mode suits any group, or else the one that the output or its sample was found to have.
pub spec fn was_allowed(mode: Int, privacy: Privacy) -> Bool {
  keeps_to(mode, privacy.strictest())
    or (keeps_to(mode, privacy.withheld)
      and any Privacy.withheld_from(asked, _) returned withheld {
        asked == privacy and keeps_to(mode, withheld)
      })
}
