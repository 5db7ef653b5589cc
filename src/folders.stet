// The commands that work on each file below a folder.
import cores
import io
import system
import tasks
import unicode
import ./archive
import ./comparing
import ./crowns { OutputIsInput }
import ./damage { Damage }
import ./destinations { Destination }
import ./drafts { Output }
import ./listing { Input, Listing }
import ./permissions { TooOpen }
import ./places { Place }
import ./records { Incomplete }
import ./report { Line, Outcome, Report }

const packed_ending = ".trp"

table Direction | endings: [Str] {
  packing       | [".tri", ".stl"]
  unpacking     | [".tri.trp", ".stl.trp"]
}

fn Direction.output_for(self, input: Str) -> Text {
  match self {
    :packing => input + packed_ending
    :unpacking => input[..input.size - packed_ending.size]
  }
}

pub fn pack_all(from: Path, to: Path, force: Bool, as_is: Bool) -> Report {
  convert_all(:packing, from, to, force, (original, output) => {
    if comparing.keep_if_packed(original, output, as_is) { return :same }
    crowns.pack(original, output, as_is, () => {})
    :packed
  })
}

pub fn unpack_all(from: Path, to: Path, force: Bool) -> Report {
  convert_all(:unpacking, from, to, force, (packed, output) => {
    if comparing.keep_if_unpacked(packed, output) { return :same }
    crowns.unpack(packed, output, (draft, scan) => crowns.finish(draft, scan))
    :unpacked
  })
}

fn convert_all(
  direction: Direction,
  from: Path,
  to: Path,
  force: Bool,
  convert: concurrent fn(
    Place,
    Output,
  ) -> Outcome fails Damage | Incomplete | OutputIsInput | TooOpen | io.Error,
) -> Report {
  found = listing.list(from, direction.endings)
  destination = Destination.open(to, found.folders)
  lines = on_all_cores(batches_of(found.inputs, direction), (path, earlier) => attempt(() => {
    (input, name) = (Place.below(from, path), direction.output_for(path))
    place = Place.below(to, name)

    // Not even --force lets an input replace another's output.
    is_taken = earlier.any(line => {
      line.outcome.reason() is none
        and place.is_same_file(:below(to, direction.output_for(line.path)))
    })

    seen = input.stat() else fail input.error(:missing)
    convert(input, Output {
      place,
      may_replace: force and not is_taken,
      modified: seen.modified,
      new_folders: destination.new_folders_above(name),
    })
  }))

  failed = lines.filter(line => line.outcome.reason() is not none)
  destination.tidy(failed.map(line => direction.output_for(line.path)))
  Report(lines + found.unreadable, found.ignored)
}

// Inputs that are worked on one after another.
type Batch = List<Input>

// Inputs share a batch if their outputs may be in each other's way, so that the first in the report
// always wins. That's when one has another's name, on a disk that ignores case, or lies below it.
fn batches_of(inputs: [Input], direction: Direction) -> List<Batch> {
  var batches = List<Batch>(), batch_of = Map<Text, Size>()
  for input in inputs.sorted_by(input => system.raw_name_bytes(input.path)) {
    output = unicode.name_key(direction.output_for(input.path))
    rival = batch_of.get(output)
      else places.folders_above(output).filter_map(folder => batch_of.get(folder)).first()
    if rival is some(number) {
      batches[number].push(input)
    } else {
      batch_of[output] = batches.size
      batches.push([input])
    }
  }

  batches
}

pub fn verify(folder: Path) -> Report {
  claim never uses files except [files.read]

  found = listing.list(folder, [packed_ending])
  batches: List<Batch> = found.inputs.map(input => [input])
  lines = on_all_cores(batches, (path, _) => attempt(() => verify_one(:below(folder, path))))
  Report(lines + found.unreadable, found.ignored)
}

fn verify_one(packed: Place) -> Outcome {
  archive.verify(packed.read())
  :ok
}

fn attempt(
  work: fn() -> Outcome fails Damage | Incomplete | OutputIsInput | TooOpen | io.Error,
) -> Outcome {
  work() catch failure {
    match failure {
      Damage(damage) => :refused(damage.message)
      else => :failed("{failure}")
    }
  }
}

locked type Worklist { waiting: List<Batch>, lines: List<Line> = [] }

fn Worklist.next(edit self) -> Batch? { @waiting.pop() }
fn Worklist.add(edit self, take lines: List<Line>) { @lines.append(lines) }
fn Worklist.take_lines(edit self) -> List<Line> { replace(edit @lines, []) }

locked port Work = Worklist { next, add, take_lines }

// Gives each batch a core. The largest go first, so that no core is left with one at the end.
// `work` is given an input's path, and the lines of those before it in its batch.
fn on_all_cores(batches: [Batch], work: concurrent fn(Str, [Line]) -> Outcome) -> List<Line> {
  // A single input can use them all by itself.
  if batches is [[only]] {
    return [Line { path: only.path, outcome: work(only.path, []) }]
  }

  // There's a thread to spare, since one is often waiting for the disk.
  threads = min(batches.size, min(cores.count() + 1, 256))
  with Work = Worklist { waiting: batches.sorted_by(batch => batch.sum(input => input.size)) } {
    cores.each(
      threads,
      _ => while Work.next() is some(batch) {
        var lines = List<Line>()
        for input in batch {
          // Even a file that's too large for memory mustn't stop the rest.
          outcome = tasks.isolated(() => work(input.path, lines)) catch stop {
            Outcome.failed("{stop}")
          }

          lines.push(Line { path: input.path, outcome })
        }

        Work.add(lines)
      },
    )

    Work.take_lines()
  }
}
