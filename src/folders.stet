// The commands that work on each file below a folder.
import cores
import io
import system
import tasks
import unicode
import ./archive
import ./comparing
import ./copies
import ./crowns { OutputIsInput }
import ./damage { Damage }
import ./destinations { Destination }
import ./drafts { Output }
import ./listing { Input, Listing }
import ./permissions { TooOpen }
import ./places { Place }
import ./records { Incomplete }
import ./removal { Kept, Pair }
import ./report { Line, Outcome, Report }

const packed_ending = ".trp"

table Direction | endings: [Str] {
  packing       | [".tri", ".stl"]
  unpacking     | [".tri.trp", ".stl.trp"]
}

// Such an input is only listed with --copy-others.
fn Direction.is_other(self, input: Str) -> Bool { not listing.has_ending(input, @endings) }

// A file that's in such a copy's way may be all that's left of a crown that an earlier run removed.
fn Direction.archives_a_packed_crown(self, input: Str) -> Bool {
  self is :packing and listing.has_ending(input, Direction.unpacking.endings)
}

data NeverReplaced { exists: io.Error }

NeverReplaced is Shown {
  fn text(self) -> LogLine {
    "{@exists}, and --force won't help, since a copy never replaces a packed crown"
  }
}

fn Direction.output_for(self, input: Str) -> Text {
  if @is_other(input) { return input }
  match self {
    :packing => input + packed_ending
    :unpacking => input[..input.size - packed_ending.size]
  }
}

// What became of an input, and what it was like before it was read, if that went well.
data Handled { line: Line, seen: io.Stat? = none }

type Run { direction: Direction, from: Path, to: Path, found: Listing, destination: Destination }

pub fn pack_all(
  from: Path,
  to: Path,
  force: Bool,
  as_is: Bool,
  remove: Bool,
  copy_others: Bool,
) -> Report {
  claim before crowns.pack(_, output, may_be_incomplete, _) {
    (force or not output.may_replace) and may_be_incomplete == as_is
  }

  claim before copies.make(_, output) { force or not output.may_replace }

  // With --force, the first call of `on_all_cores` does all the packing.
  claim before removal.remove(_) { remove and (not force or on_all_cores returned _) }

  run = Run(:packing, from, to, copy_others)
  var handled = on_all_cores(run.batches(), (path, earlier) => attempt(path, () => {
    (original, seen, output) = run.prepare(path, force, earlier)
    outcome: Outcome = if run.direction.is_other(path) {
      copy_other(original, output) catch io.Error(e) {
        if e.reason is :exists and run.direction.archives_a_packed_crown(path) {
          fail NeverReplaced { exists: e }
        }

        fail e
      }
    } else if comparing.keep_if_packed(original, output, as_is) {
      :same
    } else {
      crowns.pack(original, output, as_is, () => {})
      :packed
    }

    // An output that was there already may be about to be removed itself.
    if remove and outcome is :same and run.is_among_inputs(path) { fail Kept.other_input }
    if remove and not force { return run.remove(path, seen) }
    Handled { line: Line { path, outcome }, seen }
  }))

  // A disk may take two names for one in ways that can't be foreseen, and then one input's output
  // could replace another's. So with --force, nothing is removed until all the replacing is over.
  if remove and force { handled = run.remove_all(handled) }
  run.finish(handled)
}

pub fn unpack_all(from: Path, to: Path, force: Bool, copy_others: Bool) -> Report {
  claim before crowns.unpack(_, output, _) { force or not output.may_replace }
  claim before copies.make(_, output) { force or not output.may_replace }
  claim never uses removal.remove

  run = Run(:unpacking, from, to, copy_others)
  run.finish(on_all_cores(run.batches(), (path, earlier) => attempt(path, () => {
    (input, seen, output) = run.prepare(path, force, earlier)
    outcome: Outcome = if run.direction.is_other(path) {
      copy_other(input, output)
    } else if comparing.keep_if_unpacked(input, output) {
      :same
    } else {
      crowns.unpack(input, output, (draft, scan) => crowns.finish(draft, scan))
      :unpacked
    }

    Handled { line: Line { path, outcome }, seen }
  })))
}

fn copy_other(original: Place, output: Output) -> Outcome {
  if comparing.keep_if_copied(original, output) { return :same }
  copies.make(original, output)
  :copied
}

fn Run.new(direction: Direction, from: Path, to: Path, copy_others: Bool) -> Run {
  var found = listing.list(from, direction.endings, copy_others)
  destination = Destination.open(to, found.folders)

  // TO is only looked for now, since another run may have made it during the listing.
  if found.whole_folder_at(:named(to)) is some(subfolder) and not subfolder.is_empty() {
    found.ignore_others_in(subfolder, direction.endings)
  }

  Run { direction, from, to, found, destination }
}

fn Run.batches(self) -> List<Batch> { batches_of(@found.inputs, @direction) }

// Returns an input, what it's like now, and its output. `earlier` is the rest of its batch so far.
fn Run.prepare(self, path: Str, force: Bool, earlier: [Handled]) -> (Place, io.Stat, Output) {
  (input, name) = (Place.below(@from, path), @direction.output_for(path))
  seen = input.stat() else fail input.error(:missing)
  place = Place.below(@to, name)

  // Not even --force lets an input replace another's output.
  is_taken = earlier.any(other => {
    other.line.outcome.reason() is none
      and place.is_same_file(:below(@to, @direction.output_for(other.line.path)))
  })

  // If TO is FROM, the packed file that --force has just replaced was an input too.
  is_replaced = earlier.any(other => {
    other.line.outcome is :packed
      and @direction.is_other(path)
      and input.is_same_file(:below(@to, @direction.output_for(other.line.path)))
  })

  if is_replaced { fail input.error(:changed) }
  may_replace =
    force and not (is_taken or @direction.archives_a_packed_crown(path) or @is_among_inputs(path))
  new_folders = @destination.new_folders_above(name)
  (input, seen, Output { place, may_replace, modified: seen.modified, new_folders })
}

// Whether an input's output goes to another folder of FROM, as it can if FROM lies inside TO. With
// --copy-others, a file that's there already is an input too.
fn Run.is_among_inputs(self, path: Str) -> Bool {
  folder = places.split(path).0
  @found.whole_folder_at(:below(@to, folder)) is some(other) and other != folder
}

fn Run.remove(self, path: Str, seen: io.Stat) -> Handled {
  removal.remove(Pair {
    from: @from,
    original: path,
    seen,
    to: @to,
    output: @direction.output_for(path),
    is_copy: @direction.is_other(path),
  })

  Handled { line: Line { path, outcome: :removed } }
}

fn Run.remove_all(self, handled: [Handled]) -> List<Handled> {
  var failed = List<Handled>(), seen = Map<Text, io.Stat>(), batches = List<Batch>()
  for input in handled {
    if input.seen is some(stat) {
      seen[input.line.path] = stat
      batches.push([Input { path: input.line.path, size: stat.size }])
    } else {
      failed.push(input)
    }
  }

  failed + on_all_cores(batches, (path, _) => {
    attempt(path, () => @remove(path, seen.get(path) else panic("it was just added")))
  })
}

fn Run.finish(self, handled: [Handled]) -> Report {
  failed = handled.filter(input => input.line.outcome.reason() is not none)
  @destination.tidy(failed.map(input => @direction.output_for(input.line.path)))
  report_on(@found, handled)
}

fn report_on(found: Listing, handled: [Handled]) -> Report {
  Report(handled.map(input => input.line) + found.unreadable, found.ignored)
}

// Inputs that are worked on one after another.
type Batch = List<Input>

// Inputs share a batch if their outputs may be in each other's way, so that the first in the report
// always wins. That's when one has another's name, on a disk that ignores case, or lies below it.
fn batches_of(inputs: [Input], direction: Direction) -> List<Batch> {
  var batches = List<Batch>(), batch_of = Map<Text, Size>()
  for input in inputs.sorted_by(input => system.raw_name_bytes(input.path)) {
    output = unicode.name_key(direction.output_for(input.path))
    rival = batch_of.get(output)
      else places.folders_above(output).filter_map(folder => batch_of.get(folder)).first()
    if rival is some(number) {
      batches[number].push(input)
    } else {
      batch_of[output] = batches.size
      batches.push([input])
    }
  }

  batches
}

pub fn verify(folder: Path) -> Report {
  claim never uses files except [files.read]

  found = listing.list(folder, [packed_ending], takes_others: false)
  batches: List<Batch> = found.inputs.map(input => [input])
  report_on(found, on_all_cores(batches, (path, _) => attempt(path, () => {
    archive.verify(Place.below(folder, path).read())
    Handled { line: Line { path, outcome: :ok } }
  })))
}

fn attempt(
  path: Str,
  work: fn() -> Handled fails Damage | Incomplete | Kept | NeverReplaced | OutputIsInput | TooOpen | io.Error,
) -> Handled {
  work() catch failure {
    outcome: Outcome = match failure {
      Damage(damage) => :refused(damage.message)
      else => :failed("{failure}")
    }

    Handled { line: Line { path, outcome } }
  }
}

locked type Worklist { waiting: List<Batch>, done: List<Handled> = [] }

fn Worklist.next(edit self) -> Batch? { @waiting.pop() }
fn Worklist.add(edit self, take handled: List<Handled>) { @done.append(handled) }
fn Worklist.take_done(edit self) -> List<Handled> { replace(edit @done, []) }

locked port Work = Worklist { next, add, take_done }

// Gives each batch a core. The largest go first, so that no core is left with one at the end.
// `work` is given an input's path, and what became of those before it in its batch.
fn on_all_cores(batches: [Batch], work: concurrent fn(Str, [Handled]) -> Handled) -> List<Handled> {
  // A single input can use them all by itself.
  if batches is [[only]] { return [work(only.path, [])] }

  // There's a thread to spare, since one is often waiting for the disk.
  threads = min(batches.size, min(cores.count() + 1, 256))
  with Work = Worklist { waiting: batches.sorted_by(batch => batch.sum(input => input.size)) } {
    cores.each(
      threads,
      _ => while Work.next() is some(batch) {
        var done = List<Handled>()
        for input in batch {
          // Even a file that's too large for memory mustn't stop the rest.
          handled = tasks.isolated(() => work(input.path, done)) catch stop {
            Handled { line: Line { path: input.path, outcome: :failed("{stop}") } }
          }

          done.push(handled)
        }

        Work.add(done)
      },
    )

    Work.take_done()
  }
}
