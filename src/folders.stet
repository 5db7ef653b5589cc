// The commands that work on each file below a folder.
import cores
import io
import system
import tasks
import unicode
import ./archive
import ./comparing
import ./copies
import ./crowns
import ./damage { Damage }
import ./destinations { Destination }
import ./links
import ./listing { Input, Listing }
import ./outputs { Output, OutputIsInput }
import ./permissions { TooOpen }
import ./places { Place }
import ./records { Incomplete }
import ./removal { Kept, Pair }
import ./report { Line, Outcome, Report }

const packed_ending = ".trp"

table Direction | endings: [Str] {
  packing       | [".tri", ".stl"]
  unpacking     | [".tri.trp", ".stl.trp"]
}

// Such an input is only listed with --copy-others.
fn Direction.is_other(self, input: Str) -> Bool { not listing.has_ending(input, @endings) }

// A file that's in such a copy's way may be all that's left of a crown that an earlier run removed.
fn Direction.archives_a_packed_crown(self, input: Str) -> Bool {
  self is :packing and listing.has_ending(input, Direction.unpacking.endings)
}

data NeverReplaced { exists: io.Error }

NeverReplaced is Shown {
  fn text(self) -> LogLine {
    "{@exists}, and --force won't help, since a copy never replaces a packed crown"
  }
}

fn Direction.output_for(self, input: Str) -> Text {
  if @is_other(input) { return input }
  match self {
    :packing => input + packed_ending
    :unpacking => input[..input.size - packed_ending.size]
  }
}

// What became of an input. If that went well, this has its output, and unless it's been removed,
// what it was like before it was read.
data Handled { line: Line, seen: io.Stat? = none, output: Place? = none }

type Run { direction: Direction, from: Path, to: Path, found: Listing, destination: Destination }

pub fn pack_all(
  from: Path,
  to: Path,
  force: Bool,
  as_is: Bool,
  remove: Bool,
  copy_others: Bool,
) -> Report {
  claim before crowns.pack(_, output, may_be_incomplete, _) {
    (force or not output.may_replace) and may_be_incomplete == as_is
  }

  claim before copies.make(_, output) { force or not output.may_replace }

  // With --force, the first call of `on_all_cores` does all the packing.
  claim before removal.remove(_) { remove and (not force or on_all_cores returned _) }

  run = Run(:packing, from, to, copy_others)
  var handled = on_all_cores(run.rounds(), (path, earlier) => attempt(path, () => {
    (original, seen, output) = run.prepare(path, force, earlier)
    outcome: Outcome = if run.direction.is_other(path) {
      copy_other(original, output) catch io.Error(e) {
        if e.reason is :exists and run.direction.archives_a_packed_crown(path) {
          fail NeverReplaced { exists: e }
        }

        fail e
      }
    } else if comparing.keep_if_packed(original, output, as_is) {
      :same
    } else {
      crowns.pack(original, output, as_is, () => {})
      :packed
    }

    // An output that was there already may be about to be removed itself.
    if remove and outcome is :same and run.is_among_inputs(path) { fail Kept.other_input }
    if remove and not force {
      return Handled { ..run.remove(path, seen), output: output.place }
    }

    Handled { line: Line { path, outcome }, seen, output: output.place }
  }))

  // A disk may take two names for one in ways that can't be foreseen, and then one input's output
  // could replace another's. So with --force, nothing is removed until all the replacing is over.
  if remove and force { handled = run.remove_all(handled) }
  run.finish(handled)
}

pub fn unpack_all(from: Path, to: Path, force: Bool, copy_others: Bool) -> Report {
  claim before crowns.unpack(_, output, _) { force or not output.may_replace }
  claim before copies.make(_, output) { force or not output.may_replace }
  claim never uses removal.remove

  run = Run(:unpacking, from, to, copy_others)
  run.finish(on_all_cores(run.rounds(), (path, earlier) => attempt(path, () => {
    (input, seen, output) = run.prepare(path, force, earlier)
    outcome: Outcome = if run.direction.is_other(path) {
      copy_other(input, output)
    } else if comparing.keep_if_unpacked(input, output) {
      :same
    } else {
      crowns.unpack(input, output, (draft, scan) => crowns.finish(draft, scan))
      :unpacked
    }

    Handled { line: Line { path, outcome }, seen, output: output.place }
  })))
}

fn copy_other(original: Place, output: Output) -> Outcome {
  if comparing.keep_if_copied(original, output) { return :same }
  copies.make(original, output)
  :copied
}

fn Run.new(direction: Direction, from: Path, to: Path, copy_others: Bool) -> Run {
  links.check(from, to)
  var found = listing.list(from, direction.endings, copy_others)
  destination = Destination.open(to, found.folders)

  // TO is only looked for now, since another run may have made it during the listing.
  if found.whole_folder_at(:named(to)) is some(subfolder) and not subfolder.is_empty() {
    found.ignore_others_in(subfolder, direction.endings)
  }

  Run { direction, from, to, found, destination }
}

fn Run.rounds(self) -> List<Round> { rounds_of(@found.inputs, @direction) }

// Returns an input, what it's like now, and its output. `earlier` is the rest of its batch so far.
fn Run.prepare(self, path: Str, force: Bool, earlier: Earlier) -> (Place, io.Stat, Output) {
  (input, name) = (Place.below(@from, path), @direction.output_for(path))
  seen = input.stat() else fail input.error(:missing)
  place = Place.below(@to, name)

  // Not even --force lets an input replace another's output.
  is_taken = not earlier.outputs.is_empty() and earlier.outcome_of(place.stat()) is not none

  // If TO is FROM, the packed file that --force has just replaced was an input too.
  if @direction.is_other(path) and earlier.outcome_of(seen) is some(:packed) {
    fail input.error(:changed)
  }

  may_replace =
    force and not (is_taken or @direction.archives_a_packed_crown(path) or @is_among_inputs(path))
  new_folders = @destination.new_folders_above(name)
  (input, seen, Output { place, may_replace, modified: seen.modified, new_folders })
}

// Whether an input's output goes to another folder of FROM, as it can if FROM lies inside TO. With
// --copy-others, a file that's there already is an input too.
fn Run.is_among_inputs(self, path: Str) -> Bool {
  folder = places.split(path).0
  @found.whole_folder_at(:below(@to, folder)) is some(other) and other != folder
}

fn Run.remove(self, path: Str, seen: io.Stat) -> Handled {
  removal.remove(Pair {
    from: @from,
    original: path,
    seen,
    to: @to,
    output: @direction.output_for(path),
    substitute: if @direction.is_other(path) { :plain_copy } else { :packed_file },
  })

  Handled { line: Line { path, outcome: :removed } }
}

fn Run.remove_all(self, handled: [Handled]) -> List<Handled> {
  var failed = List<Handled>(), seen = Map<Text, io.Stat>(), batches = List<Batch>()
  for input in handled {
    if input.seen is some(stat) {
      seen[input.line.path] = stat
      batches.push([Input { path: input.line.path, size: stat.size }])
    } else {
      failed.push(input)
    }
  }

  failed + on_all_cores([batches], (path, _) => {
    attempt(path, () => @remove(path, seen.get(path) else panic("it was just added")))
  })
}

fn Run.finish(self, handled: [Handled]) -> Report {
  failed = handled.filter(input => input.line.outcome.reason() is not none)
  @destination.tidy(failed.map(input => @direction.output_for(input.line.path)))
  report_on(@found, handled)
}

fn report_on(found: Listing, handled: [Handled]) -> Report {
  Report(handled.map(input => input.line) + found.unreadable, found.ignored)
}

// Inputs that are worked on one after another.
type Batch = List<Input>

// Batches that are worked on at once, after those of the round before.
type Round = List<Batch>

// Inputs take turns if their outputs may be in each other's way, so that the first in the report
// always wins. They share a batch if one has another's name, on a disk that ignores case. If one
// lies below that name, it's left for a later round.
fn rounds_of(inputs: [Input], direction: Direction) -> List<Round> {
  var rounds = List<Round>(), batch_of = Map<Text, (Size, Size)>()
  for input in inputs.sorted_by(input => system.raw_name_bytes(input.path)) {
    output = unicode.name_key(direction.output_for(input.path))
    if batch_of.get(output) is some((round, number)) {
      rounds[round][number].push(input)
      continue
    }

    rivals = places.folders_above(output).filter_map(folder => batch_of.get(folder))
    round = rivals.map(rival => rival.0 + 1).max() else 0
    if round == rounds.size { rounds.push([]) }
    batch_of[output] = (round, rounds[round].size)
    rounds[round].push([input])
  }

  rounds
}

// The outputs of a batch's first `count` inputs, by device and inode, and what became of each
// input. A batch may be of any size, so each output is only looked up once.
data Earlier { outputs: Map<(Int, Int), Outcome> = Map(), count: Size = 0 }

fn Earlier.catch_up(edit self, done: [Handled]) {
  for input in done[@count..] {
    if input.output is some(place) and place.stat() is some(file) {
      _ = @outputs.get_or_insert((file.device, file.inode), input.line.outcome)
    }

    @count += 1
  }
}

// Returns none unless the file is one of those outputs.
fn Earlier.outcome_of(self, file: io.Stat?) -> Outcome? {
  found = try file
  @outputs.get((found.device, found.inode))
}

pub fn verify(folder: Path) -> Report {
  claim never uses files except [files.read]

  found = listing.list(folder, [packed_ending], takes_others: false)
  batches: List<Batch> = found.inputs.map(input => [input])
  report_on(found, on_all_cores([batches], (path, _) => attempt(path, () => {
    archive.verify(Place.below(folder, path).read())
    Handled { line: Line { path, outcome: :ok } }
  })))
}

fn attempt(
  path: Str,
  work: fn() -> Handled fails Damage | Incomplete | Kept | NeverReplaced | OutputIsInput | TooOpen | io.Error,
) -> Handled {
  work() catch failure {
    outcome: Outcome = match failure {
      Damage(damage) => :refused(damage.message)
      else => :failed("{failure}")
    }

    Handled { line: Line { path, outcome } }
  }
}

locked type Worklist { waiting: List<Batch>, done: List<Handled> = [] }

fn Worklist.next(edit self) -> Batch? { @waiting.pop() }
fn Worklist.add(edit self, take handled: List<Handled>) { @done.append(handled) }
fn Worklist.take_done(edit self) -> List<Handled> { replace(edit @done, []) }

locked port Work = Worklist { next, add, take_done }

// `work` is given an input's path, and what became of those before it in its batch.
fn on_all_cores(rounds: [Round], work: concurrent fn(Str, Earlier) -> Handled) -> List<Handled> {
  // A single input can use them all by itself.
  if rounds is [[[only]]] { return [work(only.path, Earlier {})] }
  rounds.flat_map(batches => share_out(batches, work))
}

// Gives each batch a core. The largest go first, so that no core is left with one at the end.
fn share_out(batches: [Batch], work: concurrent fn(Str, Earlier) -> Handled) -> List<Handled> {
  var sized = batches.map(batch => (batch.sum(input => input.size), copy batch))
  sized.sort_by(((size, _)) => size)

  // There's a thread to spare, since one is often waiting for the disk.
  threads = min(batches.size, min(cores.count() + 1, 256))
  with Work = Worklist { waiting: sized.map(((_, batch)) => copy batch) } {
    cores.each(
      threads,
      _ => while Work.next() is some(batch) {
        var done = List<Handled>(), earlier = Earlier {}
        for input in batch {
          handled = {
            earlier.catch_up(done)

            // Even a file that's too large for memory mustn't stop the rest.
            tasks.isolated(() => work(input.path, earlier))
          } catch failure {
            Handled { line: Line { path: input.path, outcome: :failed("{failure}") } }
          }

          done.push(handled)
        }

        Work.add(done)
      },
    )

    Work.take_done()
  }
}
