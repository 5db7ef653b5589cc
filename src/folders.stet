// The commands that work on each file below a folder.
import io
import ./archive
import ./comparing
import ./copies
import ./crowns
import ./damage { Damage }
import ./destinations { Destination }
import ./directions { Direction, packed_ending }
import ./handling { Handled, Saved }
import ./links
import ./listing { Input, Listing }
import ./outputs { Output, OutputIsInput }
import ./permissions { TooOpen }
import ./places { Place }
import ./records { Incomplete }
import ./removal { Kept, Pair }
import ./report { Line, Outcome, Report }
import ./turns { Earlier, Round }

// A file that's in such a copy's way may be all that's left of a crown that an earlier run removed.
fn archives_a_packed_crown(direction: Direction, input: Str) -> Bool {
  direction is :packing and listing.has_ending(input, Direction.unpacking.endings)
}

data NeverReplaced { exists: io.Error }

NeverReplaced is Shown {
  fn text(self) -> LogLine {
    "{@exists}, and --force won't help, since a copy never replaces a packed crown"
  }
}

type Run { direction: Direction, from: Path, to: Path, found: Listing, destination: Destination }

pub fn pack_all(
  from: Path,
  to: Path,
  force: Bool,
  as_is: Bool,
  remove: Bool,
  copy_others: Bool,
) -> Report {
  claim before crowns.pack(_, output, may_be_incomplete, _) {
    (force or not output.may_replace) and may_be_incomplete == as_is
  }

  claim before copies.make(_, output) { force or not output.may_replace }

  // With --force, the first call of `turns.work_through` does all the packing.
  claim before removal.remove(_) { remove and (not force or turns.work_through returned _) }

  run = Run(:packing, from, to, copy_others)
  var handled = turns.work_through(run.rounds(), (path, earlier) => attempt(path, () => {
    (original, seen, output) = run.prepare(path, force, earlier)
    outcome: Outcome = if run.direction.is_other(path) {
      copy_other(original, output) catch io.Error(e) {
        if e.reason is :exists and archives_a_packed_crown(run.direction, path) {
          fail NeverReplaced { exists: e }
        }

        fail e
      }
    } else if comparing.keep_if_packed(original, output, as_is) {
      :same
    } else {
      crowns.pack(original, output, as_is, () => {})
      :packed
    }

    // An output that was there already may be about to be removed itself.
    if remove and outcome is :same and run.is_among_inputs(path) { fail Kept.other_input }
    saved = Saved { path, outcome, seen, output: output.place }
    if remove and not force { run.remove(saved) } else { :saved(saved) }
  }))

  // A disk may take two names for one in ways that can't be foreseen, and then one input's output
  // could replace another's. So with --force, nothing is removed until all the replacing is over.
  if remove and force { handled = run.remove_all(handled) }
  run.finish(handled)
}

pub fn unpack_all(from: Path, to: Path, force: Bool, copy_others: Bool) -> Report {
  claim before crowns.unpack(_, output, _) { force or not output.may_replace }
  claim before copies.make(_, output) { force or not output.may_replace }
  claim never uses removal.remove

  run = Run(:unpacking, from, to, copy_others)
  run.finish(turns.work_through(run.rounds(), (path, earlier) => attempt(path, () => {
    (input, seen, output) = run.prepare(path, force, earlier)
    outcome: Outcome = if run.direction.is_other(path) {
      copy_other(input, output)
    } else if comparing.keep_if_unpacked(input, output) {
      :same
    } else {
      crowns.unpack(input, output, (draft, scan) => crowns.finish(draft, scan))
      :unpacked
    }

    :saved(Saved { path, outcome, seen, output: output.place })
  })))
}

fn copy_other(original: Place, output: Output) -> Outcome {
  if comparing.keep_if_copied(original, output) { return :same }
  copies.make(original, output)
  :copied
}

fn Run.new(direction: Direction, from: Path, to: Path, copy_others: Bool) -> Run {
  links.check(from, to)
  var found = listing.list(from, direction.endings, copy_others)
  destination = Destination.open(to, found.folders)

  // TO is only looked for now, since another run may have made it during the listing.
  if found.whole_folder_at(:named(to)) is some(subfolder) and not subfolder.is_empty() {
    found.ignore_others_in(subfolder, direction.endings)
  }

  Run { direction, from, to, found, destination }
}

fn Run.rounds(self) -> List<Round> { turns.rounds_of(@found.inputs, @direction) }

// Returns an input, what it's like now, and its output. `earlier` is the rest of its batch so far.
fn Run.prepare(self, path: Str, force: Bool, earlier: Earlier) -> (Place, io.Stat, Output) {
  (input, name) = (Place.below(@from, path), @direction.output_for(path))
  seen = input.stat() else fail input.error(:missing)
  place = Place.below(@to, name)

  // Not even --force lets an input replace another's output.
  is_taken = earlier.has_outputs() and earlier.outcome_of(place.stat()) is not none

  // If TO is FROM, the packed file that --force has just replaced was an input too.
  if @direction.is_other(path) and earlier.outcome_of(seen) is some(:packed) {
    fail input.error(:changed)
  }

  may_replace =
    force and not (is_taken or archives_a_packed_crown(@direction, path) or @is_among_inputs(path))
  new_folders = @destination.new_folders_above(name)
  (input, seen, Output { place, may_replace, modified: seen.modified, new_folders })
}

// Whether an input's output goes to another folder of FROM, as it can if FROM lies inside TO. With
// --copy-others, a file that's there already is an input too.
fn Run.is_among_inputs(self, path: Str) -> Bool {
  folder = places.split(path).0
  @found.whole_folder_at(:below(@to, folder)) is some(other) and other != folder
}

fn Run.remove(self, saved: Saved) -> Handled {
  Saved { path, seen, output, .. } = saved
  removal.remove(Pair {
    from: @from,
    original: path,
    seen,
    to: @to,
    output: @direction.output_for(path),
    substitute: if @direction.is_other(path) { :plain_copy } else { :packed_file },
  })

  :removed(path, output)
}

fn Run.remove_all(self, handled: [Handled]) -> List<Handled> {
  var others = List<Handled>(), waiting = Map<Text, Saved>()
  for input in handled {
    if input is :saved(saved) { waiting[saved.path] = saved } else { others.push(input) }
  }

  inputs = waiting.map((path, saved) => Input { path, size: saved.seen.size })
  others + turns.work_through(turns.all_at_once(inputs), (path, _) => {
    attempt(path, () => @remove(waiting.get(path) else panic("it was just added")))
  })
}

fn Run.finish(self, handled: [Handled]) -> Report {
  failed = handled.filter(input => input is :failed(_))
  @destination.tidy(failed.map(input => @direction.output_for(input.line().path)))
  report_on(@found, handled)
}

fn report_on(found: Listing, handled: [Handled]) -> Report {
  Report(handled.map(input => input.line()) + found.unreadable, found.ignored)
}

pub fn verify(folder: Path) -> Report {
  claim never uses files except [files.read]

  found = listing.list(folder, [packed_ending], takes_others: false)
  report_on(
    found,
    turns.work_through(turns.all_at_once(found.inputs), (path, _) => attempt(path, () => {
      archive.verify(Place.below(folder, path).read())
      :verified(path)
    })),
  )
}

fn attempt(
  path: Str,
  work: fn() -> Handled fails Damage | Incomplete | Kept | NeverReplaced | OutputIsInput | TooOpen | io.Error,
) -> Handled {
  work() catch failure {
    outcome: Outcome = match failure {
      Damage(damage) => :refused(damage.message)
      else => :failed("{failure}")
    }

    :failed(Line { path, outcome })
  }
}
