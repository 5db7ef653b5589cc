// What became of one of a folder's inputs.
import io
import ./places { Place }
import ./report { Line, Outcome }

pub type Handled =
  | saved(Saved)
  | removed(path: Text, output: Place)
  | verified(path: Text)
  | failed(Line)

// An input that has its output, whether that's new or was the same. `seen` is what the input was
// like before it was read.
pub data Saved { path: Text, outcome: Outcome, seen: io.Stat, output: Place }

pub fn Handled.line(self) -> Line {
  match self {
    :saved(saved) => Line { path: saved.path, outcome: saved.outcome }
    :removed(path, _) => Line { path, outcome: :removed }
    :verified(path) => Line { path, outcome: :ok }
    :failed(line) => line
  }
}

pub fn Handled.output(self) -> Place? {
  match self {
    :saved(saved) => saved.output
    :removed(_, output) => output
    :verified(_) | :failed(_) => none
  }
}
