// The commands that work on each file below a folder.
import cores
import io
import tasks
import ./archive
import ./damage { Damage }
import ./listing { Input, Listing }
import ./places { Place }
import ./report { Line, Outcome, Report }

pub fn verify(folder: Path) -> Report {
  claim never uses files except [files.read]

  found = listing.list(folder, [".trp"])
  lines = on_all_cores(found.inputs, path => attempt(() => verify_one(:below(folder, path))))
  Report(lines + found.unreadable, found.ignored)
}

fn verify_one(packed: Place) -> Outcome {
  archive.verify(packed.read())
  :ok
}

fn attempt(work: fn() -> Outcome fails Damage | io.Error) -> Outcome {
  work() catch failure {
    match failure {
      Damage(damage) => :refused(damage.message)
      io.Error(e) => :failed("{e}")
    }
  }
}

locked type Worklist { waiting: List<Input>, lines: List<Line> = [] }

fn Worklist.next(edit self) -> Input? { @waiting.pop() }
fn Worklist.add(edit self, take line: Line) { @lines.push(line) }
fn Worklist.take_lines(edit self) -> List<Line> { replace(edit @lines, []) }

locked port Work = Worklist { next, add, take_lines }

// Gives each input a core. The largest go first, so that no core is left with one at the end.
fn on_all_cores(inputs: [Input], work: concurrent fn(Str) -> Outcome) -> List<Line> {
  // Here it can use them all by itself.
  if inputs is [only] { return [Line { path: only.path, outcome: work(only.path) }] }

  // There's a thread to spare, since one is often waiting for the disk.
  threads = min(inputs.size, min(cores.count() + 1, 256))
  with Work = Worklist { waiting: inputs.sorted_by(input => input.size) } {
    cores.each(
      threads,
      _ => while Work.next() is some(input) {
        // Even a file that's too large for memory mustn't stop the rest.
        outcome = tasks.isolated(() => work(input.path)) catch stop { Outcome.failed("{stop}") }
        Work.add(Line { path: input.path, outcome })
      },
    )

    Work.take_lines()
  }
}
