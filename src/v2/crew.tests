import tasks

type Refused { job: Int }

test "results come in order, whichever core has each job" {
  simulate(() => {
    squares = map(
      each(0, 1, 9),
      () => 0,
      (edit done, job) => {
        done += 1
        job * job
      },
    )

    expect squares == List.filled_by(squares.size, job => job * job)
  })
}

test "a job's failure ends the call, and the waiting too" {
  simulate(() => {
    expect each_while(
      9,
      () => 0,
      (_, job) => {
        if job == 5 { fail Refused { job } }
      },
      () => { _ = tasks.sleep(1ms) },
    ) fails Refused { job: 5 }
  })
}
