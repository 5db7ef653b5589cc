// Where a crown, a packed file or a copy is to be saved, and what it takes from its input.
import system { FileTime }
import ./destinations { NewFolder }
import ./permissions { Privacy, privacy_of }
import ./places { Place }

pub data Output {
  place: Place,
  may_replace: Bool,
  privacy: Privacy = Privacy {},
  modified: FileTime? = none,         // the time to give it, in place of now
  new_folders: List<NewFolder> = [],  // to be made first, if it's below a folder
}

pub data OutputIsInput {}

pub OutputIsInput is Shown {
  fn text(self) -> LogLine { "the output is the same file as the input" }
}

// Returns this output, less whatever the input withholds just now. An input has to be looked at on
// both sides of its reading, since it may be made private meanwhile, or replaced just before.
pub fn Output.as_private_as(self, input: Place) -> Output {
  Output { ..self, privacy: @privacy.together_with(privacy_of(input)) }
}

// An output is only given the input's time if that's the time of what was read.
pub fn Output.check_time_of(self, input: Place) {
  if @modified is not none and input.stat()?.modified != @modified { fail input.error(:changed) }
}

pub spec fn may_write(output: Output, from: Place, to: Output) -> Bool {
  output.place == to.place
    and (to.may_replace or not output.may_replace)
    and Place.is_same_file(from, output.place) returned false
}

pub spec fn is_as_private(output: Output, from: Place) -> Bool {
  privacy_of(from) returned _ and every privacy_of(_) returned seen {
    needed = if seen.group == output.privacy.group { seen.withheld } else { seen.strictest() }
    (needed & ~output.privacy.withheld) == 0
  }
}
