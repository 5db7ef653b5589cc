// A pool of threads that work through batches of inputs.
import cores
import ./handling { Handled }
import ./listing { Input }

// Inputs that are worked on one after another.
pub type Batch = List<Input>

locked type Worklist { waiting: List<Batch>, done: List<Handled> = [] }

fn Worklist.next(edit self) -> Batch? { @waiting.pop() }

fn Worklist.add(edit self, take handled: List<Handled>) { @done.append(handled) }

fn Worklist.take_done(edit self) -> List<Handled> { replace(edit @done, []) }

locked port Work = Worklist { next, add, take_done }

// Gives each batch a core. The largest go first, so that no core is left with one at the end.
pub fn share_out(batches: [Batch], work: concurrent fn(Batch) -> List<Handled>) -> List<Handled> {
  var sized = batches.map(batch => (batch.sum(input => input.size), copy batch))
  sized.sort_by(((size, _)) => size)

  // There's a thread to spare, since one is often waiting for the disk.
  threads = min(batches.size, min(cores.count() + 1, 256))
  with Work = Worklist { waiting: sized.map(((_, batch)) => copy batch) } {
    cores.each(threads, _ => while Work.next() is some(batch) { Work.add(work(batch)) })
    Work.take_done()
  }
}
