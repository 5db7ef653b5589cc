// What became of one of a folder's inputs.
import io
import ./damage { Damage }
import ./listing { Listing }
import ./outputs { OutputIsInput }
import ./permissions { TooOpen }
import ./places { Place }
import ./records { Incomplete }
import ./removal { Kept }
import ./replacing { NeverReplaced }
import ./report { Line, Outcome, Report }

pub type Handled =
  | saved(Saved)
  | removed(path: Text, output: Place)
  | verified(path: Text)
  | failed(Line)

// An input that has its output, whether that's new or was the same. `seen` is what the input was
// like before it was read.
pub data Saved { path: Text, outcome: Outcome, seen: io.Stat, output: Place }

pub fn Handled.line(self) -> Line {
  match self {
    :saved(saved) => Line { path: saved.path, outcome: saved.outcome }
    :removed(path, _) => Line { path, outcome: :removed }
    :verified(path) => Line { path, outcome: :ok }
    :failed(line) => line
  }
}

pub fn Handled.output(self) -> Place? {
  match self {
    :saved(saved) => saved.output
    :removed(_, output) => output
    :verified(_) | :failed(_) => none
  }
}

// One input's failure doesn't stop the rest.
pub fn attempt(
  path: Str,
  work: fn() -> Handled fails Damage | Incomplete | Kept | NeverReplaced | OutputIsInput | TooOpen | io.Error,
) -> Handled {
  work() catch failure {
    outcome: Outcome = match failure {
      Damage(damage) => :refused(damage.message)
      else => :failed("{failure}")
    }

    :failed(Line { path, outcome })
  }
}

pub fn report_on(found: Listing, handled: [Handled]) -> Report {
  Report(handled.map(input => input.line()) + found.unreadable, found.ignored)
}
