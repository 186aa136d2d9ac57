import ./evidence
import ./history { History }
import ./journal { Journal }
import ./tests/helpers { finished, marked, ran_out, reported_as }

// Returns how many jobs the runs are for forgetting and for memory's runaways, and how many of them
// are in memory's fit. The first run reports memory.
fn counts_of(runs: [Run]) -> [Int; 3] {
  var journal = Journal()
  for run in runs { journal.add(run) }

  var history = History(runs[0].observe(runs[0].usage["memory"], 0), none)
  for run in runs[1..] {
    usage = run.usage.get("memory") else continue
    history.add(run.observe(usage, history.job_of(run)), none, run.is_retry)
  }

  [journal.forget(0), evidence.count_jobs(history.runs.observations), history.runs.in_fit.size]
}

test "a retry that confirms its run's limit is matched by all three rules" {
  expect counts_of([ran_out(5, 1024), marked(finished(5, 1500))]) == [1, 1, 1]
}

test "a retry that needed less is the same job, but the fit keeps both runs" {
  expect counts_of([ran_out(5, 1024), marked(finished(5, 900))]) == [1, 1, 2]
}

test "forgetting matches a run that reported another resource, which the other rules pass over" {
  of_disk = reported_as("disk", ran_out(5, 1024))
  expect counts_of([ran_out(5, 512), of_disk, marked(finished(5, 1500))]) == [2, 1, 1]
}
