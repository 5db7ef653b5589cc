// Decides which of a folder's inputs may be worked on at once, and which have to take turns.
import io
import system
import tasks
import unicode
import ./jobs { Direction }
import ./handling { Handled }
import ./listing { Input }
import ./places
import ./report { Line, Outcome }
import ./workers { Batch }

// Batches that are worked on at once, after those of the round before.
pub type Round = List<Batch>

// Inputs take turns if their outputs may be in each other's way, so that the first in the report
// always wins. They share a batch if one has another's name, on a disk that ignores case. If one
// lies below that name, it's left for a later round.
pub fn rounds_of(inputs: [Input], direction: Direction) -> List<Round> {
  var rounds = List<Round>(), batch_of = Map<Text, (Size, Size)>()
  for input in inputs.sorted_by(input => system.raw_name_bytes(input.path)) {
    output = unicode.name_key(direction.output_for(input.path))
    if batch_of.get(output) is some((round, number)) {
      rounds[round][number].push(input)
      continue
    }

    rivals = places.folders_above(output).filter_map(folder => batch_of.get(folder))
    round = rivals.map(rival => rival.0 + 1).max() else 0
    if round == rounds.size { rounds.push([]) }
    batch_of[output] = (round, rounds[round].size)
    rounds[round].push([input])
  }

  rounds
}

// For inputs that can't be in each other's way.
pub fn all_at_once(inputs: [Input]) -> List<Round> { [inputs.map(input => [input])] }

// `work` is given an input's path, and what became of those before it in its batch.
pub fn work_through(
  rounds: [Round],
  work: concurrent fn(Str, Earlier) -> Handled,
) -> List<Handled> {
  // A single input can use all the cores by itself.
  if rounds is [[[only]]] { return [work(only.path, Earlier {})] }
  rounds.flat_map(batches => workers.share_out(batches, batch => one_by_one(batch, work)))
}

fn one_by_one(batch: Batch, work: concurrent fn(Str, Earlier) -> Handled) -> List<Handled> {
  var done = List<Handled>(), earlier = Earlier {}
  for input in batch {
    handled = {
      earlier.catch_up(done)

      // Even a file that's too large for memory mustn't stop the rest.
      tasks.isolated(() => work(input.path, earlier))
    } catch failure {
      Handled.failed(Line { path: input.path, outcome: :failed("{failure}") })
    }

    done.push(handled)
  }

  done
}

// The outputs of a batch's first `count` inputs, by device and inode, and what became of each
// input. A batch may be of any size, so each output is only looked up once.
pub type Earlier { outputs: Map<(Int, Int), Outcome> = Map(), count: Size = 0 }

fn Earlier.catch_up(edit self, done: [Handled]) {
  for input in done[@count..] {
    if input.output() is some(place) and place.stat() is some(file) {
      _ = @outputs.get_or_insert((file.device, file.inode), input.line().outcome)
    }

    @count += 1
  }
}

pub fn Earlier.has_outputs(self) -> Bool { not @outputs.is_empty() }

// Returns none unless the file is one of those outputs.
pub fn Earlier.outcome_of(self, file: io.Stat?) -> Outcome? {
  found = try file
  @outputs.get((found.device, found.inode))
}
