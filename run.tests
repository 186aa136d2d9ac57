import ./history { History }

// Returns the job number of each run, given its input, whether it ran out and whether it's a retry.
fn jobs_of(runs: [(Amount, Bool, Bool)]) -> List<Size> {
  var history: History? = none
  for (input_size, ran_out, is_retry) in runs {
    usage = Usage { grant: 100, peak: 100, ran_out }
    run = Run { kind: "align", input_size, usage: Map.of_pairs([("memory", usage)]), is_retry }
    if edit history is some(so_far) {
      so_far.add(run.observe(usage, so_far.job_of(run)), run.job_id, is_retry)
    } else {
      history = History(run.observe(usage, 0), run.job_id)
    }
  }

  (history else panic("there are runs")).runs.observations.map(seen => seen.job)
}

test "a retry belongs to the job of the latest stopped run with its input" {
  expect jobs_of([(5, true, false), (5, true, true), (5, false, true)]) == [0, 0, 0]
  expect jobs_of([(5, true, false), (5, true, false), (5, true, true)]) == [0, 1, 1]
  expect jobs_of([(5, true, false), (6, true, false), (5, true, true)]) == [0, 1, 0]
  expect jobs_of([(5, true, false), (5, false, false), (5, true, true)]) == [0, 1, 0]
}

test "a retry with no run to repeat starts a job" {
  expect jobs_of([(5, false, false), (6, true, false), (5, true, true)]) == [0, 1, 2]
}
