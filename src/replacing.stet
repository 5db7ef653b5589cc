// The rules on a file that's already in an output's place, for pack-all and unpack-all.
import io
import ./jobs { Direction, Job }
import ./listing { Listing }
import ./places { Place }
import ./removal { Kept }
import ./turns { Earlier }

// Why such a file may not be replaced.
pub type Protection =
  | packed_crown    // It may be all that's left of a crown that an earlier run removed.
  | earlier_output  // An input that's earlier in the report has it as its output.
  | not_forced
  | another_input

// Returns none if the file in this input's way, at `output`, may be replaced.
pub fn protection_of(
  job: Job,
  found: Listing,
  path: Str,
  output: Place,
  earlier: Earlier,
) -> Protection? {
  claim if succeeds and result is none { job.force }

  is_taken = earlier.has_outputs() and earlier.outcome_of(output.stat()) is not none
  if archives_a_packed_crown(job.direction, path) { return :packed_crown }
  if is_taken { return :earlier_output }
  if not job.force { return :not_forced }
  if is_among_inputs(job, found, path) { :another_input } else { none }
}

pub data NeverReplaced { exists: io.Error }

pub NeverReplaced is Shown {
  fn text(self) -> LogLine {
    "{@exists}, and --force won't help, since a copy never replaces a packed crown"
  }
}

// Saves an output. If a packed crown is in its way, the failure says that it will stay there.
pub fn explaining<T, E>(protection: Protection?, save: fn() -> T fails io.Error | E) -> T {
  save() catch io.Error(e) {
    if e.reason is :exists and protection is some(:packed_crown) {
      fail NeverReplaced { exists: e }
    }

    fail e
  }
}

// If TO is FROM, the packed file that --force has just replaced was an input too, to be copied.
pub fn check_not_replaced(input: Place, seen: io.Stat, earlier: Earlier) {
  if earlier.outcome_of(seen) is some(:packed) { fail input.error(:changed) }
}

// An output that was there already is no reason to remove its input, if it may be removed itself.
pub fn check_will_stay(job: Job, found: Listing, path: Str) {
  if is_among_inputs(job, found, path) { fail Kept.other_input }
}

fn archives_a_packed_crown(direction: Direction, input: Str) -> Bool {
  direction is :packing and listing.has_ending(input, Direction.unpacking.endings)
}

// Whether an input's output goes to another folder of FROM, as it can if FROM lies inside TO. With
// --copy-others, a file that's there already is an input too. This takes a lookup, so it's only
// asked when the answer matters.
fn is_among_inputs(job: Job, found: Listing, path: Str) -> Bool {
  folder = places.split(path).0
  found.whole_folder_at(:below(job.to, folder)) is some(other) and other != folder
}
