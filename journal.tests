import ./run { Usage }

test "nothing is kept of a forgotten job, even if each has its own id" {
  var journal = Journal()
  usage: Map<Text, Usage> = Map.of_pairs([("memory", Usage { grant: 1, peak: 1, ran_out: true })])
  for job in 0..1000 {
    run = Run { kind: "sweep", input_size: job, usage, job_id: "{job}" }
    journal.add(run)
    journal.add(Run { ..run, is_retry: true })
    _ = journal.forget(5)
  }

  expect journal.runs.size == 10 and journal.jobs.size == 5 and journal.latest_stopped.size == 5
}
