// Shares numbered jobs among the cores. Each core keeps one workspace for all its jobs, because
// touching fresh memory costs about as much as the work that's done in it.
import cores
import unix { Process, ProcessControl }

locked type Queue { count: Size, taken: Size = 0, finished: Size = 0 }

fn Queue.next(edit self) -> Size? {
  if @taken == @count { return none }
  @taken += 1
  @taken - 1
}

fn Queue.finish_one(edit self) { @finished += 1 }
fn Queue.is_finished(self) -> Bool { @finished == @count }

// Drops the jobs that haven't started.
fn Queue.cut_short(edit self) { @count = @taken }

locked port Jobs = Queue { next, finish_one, is_finished, cut_short }

// Starts the threads, and moves each to a processor of its own. The system often starts one on its
// parent's, where it waits for much of a short run. They're free to move again afterward.
pub fn spread_out() {
  cpus = Process.cpus()
  cores.each(min(cores.count(), cpus.size), core => {
    _ = ProcessControl.set_affinity([cpus[core]])
    _ = ProcessControl.set_affinity(cpus)
  })
}

// Returns the jobs' results in order. After a failure, no more jobs start.
pub inline fn map<W, R: Copy + Owned, E: Copy>(
  count: Size,
  new_workspace: concurrent fn() -> W,
  work: concurrent fn(edit W, Size) -> R fails E,
) -> List<R> {
  // allow(per-core-state): When each core has a file of its own, it does all that file's jobs.
  with Jobs = Queue { count } {
    shares = cores.map(List.filled(min(count, cores.count()), ()), _ => {
      var share = List<(Size, R)>()
      work_through(
        new_workspace,
        (edit workspace, job) => share.push((job, work(edit workspace, job))),
      )
      share
    })

    var numbered = List<(Size, R)>()
    for share in take shares { numbered.append(share) }
    numbered.sort_by(pair => pair.0)
    var results = List<R>()
    for (_, result) in take numbered { results.push(result) }
    results
  }
}

// Does the jobs, while one more thread calls `meanwhile` over and over. That should mostly wait.
pub inline fn each_while<W, E: Copy>(
  count: Size,
  new_workspace: concurrent fn() -> W,
  work: concurrent fn(edit W, Size) fails E,
  meanwhile: concurrent fn() fails E,
) {
  workers = min(count, min(cores.count(), 255))
  with Jobs = Queue { count } {
    cores.each(workers + 1, core => {
      if core < workers {
        work_through(new_workspace, work)
      } else {
        while not Jobs.is_finished() { meanwhile() }
      }
    })
  }
}

inline fn work_through<W, E>(new_workspace: fn() -> W, work: fn(edit W, Size) fails E) {
  var workspace = new_workspace()
  while Jobs.next() is some(job) {
    work(edit workspace, job) catch failure {
      Jobs.cut_short()
      Jobs.finish_one()
      fail failure
    }

    Jobs.finish_one()
  }
}
