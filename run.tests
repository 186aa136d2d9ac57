// Returns the job number of each run, given its input, whether it ran out and whether it's a retry.
fn jobs_of(runs: [(Amount, Bool, Bool)]) -> List<Size> {
  var history = List<Observation>()
  for (input_size, ran_out, is_retry) in runs {
    usage = Usage { grant: 100, peak: 100, ran_out }
    run = Run { kind: "align", input_size, usage: Map.of_pairs([("memory", usage)]), is_retry }
    history.push(run.observe(usage, history))
  }

  history.map(seen => seen.job)
}

test "a retry belongs to the job of the latest stopped run with its input" {
  expect jobs_of([(5, true, false), (5, true, true), (5, false, true)]) == [0, 0, 0]
  expect jobs_of([(5, true, false), (5, true, false), (5, true, true)]) == [0, 1, 1]
  expect jobs_of([(5, true, false), (6, true, false), (5, true, true)]) == [0, 1, 0]
  expect jobs_of([(5, true, false), (5, false, false), (5, true, true)]) == [0, 1, 0]
}

test "a retry with no run to repeat starts a job" {
  expect jobs_of([(5, false, false), (6, true, false), (5, true, true)]) == [0, 1, 2]
}
