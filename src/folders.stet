// The commands that work on each file below a folder.
import cores
import io
import tasks
import ./archive
import ./comparing
import ./crowns { OutputIsInput }
import ./damage { Damage }
import ./destinations { Destination }
import ./drafts { Output }
import ./listing { Input, Listing }
import ./permissions { TooOpen }
import ./places { Place }
import ./records { Incomplete }
import ./report { Line, Outcome, Report }

const packed_ending = ".trp"

table Direction | endings: [Str] {
  packing       | [".tri", ".stl"]
  unpacking     | [".tri.trp", ".stl.trp"]
}

fn Direction.output_for(self, input: Str) -> Text {
  match self {
    :packing => input + packed_ending
    :unpacking => input[..input.size - packed_ending.size]
  }
}

pub fn pack_all(from: Path, to: Path, force: Bool, as_is: Bool) -> Report {
  convert_all(:packing, from, to, force, (original, output) => {
    if comparing.keep_if_packed(original, output, as_is) { return :same }
    crowns.pack(original, output, as_is, () => {})
    :packed
  })
}

pub fn unpack_all(from: Path, to: Path, force: Bool) -> Report {
  convert_all(:unpacking, from, to, force, (packed, output) => {
    if comparing.keep_if_unpacked(packed, output) { return :same }
    crowns.unpack(packed, output, (draft, scan) => crowns.finish(draft, scan))
    :unpacked
  })
}

fn convert_all(
  direction: Direction,
  from: Path,
  to: Path,
  force: Bool,
  convert: concurrent fn(
    Place,
    Output,
  ) -> Outcome fails Damage | Incomplete | OutputIsInput | TooOpen | io.Error,
) -> Report {
  found = listing.list(from, direction.endings)
  destination = Destination.open(to, found.folders)
  lines = on_all_cores(found.inputs, path => attempt(() => {
    (input, name) = (Place.below(from, path), direction.output_for(path))
    seen = input.stat() else fail input.error(:missing)
    convert(input, Output {
      place: :below(to, name),
      may_replace: force,
      modified: seen.modified,
      new_folders: destination.new_folders_above(name),
    })
  }))

  failed = lines.filter(line => line.outcome.reason() is not none)
  destination.tidy(failed.map(line => direction.output_for(line.path)))
  Report(lines + found.unreadable, found.ignored)
}

pub fn verify(folder: Path) -> Report {
  claim never uses files except [files.read]

  found = listing.list(folder, [packed_ending])
  lines = on_all_cores(found.inputs, path => attempt(() => verify_one(:below(folder, path))))
  Report(lines + found.unreadable, found.ignored)
}

fn verify_one(packed: Place) -> Outcome {
  archive.verify(packed.read())
  :ok
}

fn attempt(
  work: fn() -> Outcome fails Damage | Incomplete | OutputIsInput | TooOpen | io.Error,
) -> Outcome {
  work() catch failure {
    match failure {
      Damage(damage) => :refused(damage.message)
      else => :failed("{failure}")
    }
  }
}

locked type Worklist { waiting: List<Input>, lines: List<Line> = [] }

fn Worklist.next(edit self) -> Input? { @waiting.pop() }
fn Worklist.add(edit self, take line: Line) { @lines.push(line) }
fn Worklist.take_lines(edit self) -> List<Line> { replace(edit @lines, []) }

locked port Work = Worklist { next, add, take_lines }

// Gives each input a core. The largest go first, so that no core is left with one at the end.
fn on_all_cores(inputs: [Input], work: concurrent fn(Str) -> Outcome) -> List<Line> {
  // Here it can use them all by itself.
  if inputs is [only] { return [Line { path: only.path, outcome: work(only.path) }] }

  // There's a thread to spare, since one is often waiting for the disk.
  threads = min(inputs.size, min(cores.count() + 1, 256))
  with Work = Worklist { waiting: inputs.sorted_by(input => input.size) } {
    cores.each(
      threads,
      _ => while Work.next() is some(input) {
        // Even a file that's too large for memory mustn't stop the rest.
        outcome = tasks.isolated(() => work(input.path)) catch stop { Outcome.failed("{stop}") }
        Work.add(Line { path: input.path, outcome })
      },
    )

    Work.take_lines()
  }
}
