// Checks that a report is about as quick under a limit as with none, however the jobs overlap.

import adviser { Adviser, Resource, Run }

import /tests/helpers { finished, marked, ran_out }

const jobs = 1_000_000

// In a `sweep`, no job has an id. With `late_retries`, each job runs out and is retried much later.
// With `one_endless`, the first job is retried for good, so the oldest run is never forgotten.
type Pattern = own_ids | sweep | late_retries | one_endless

fn Pattern.run(self, step: Size) -> Run {
  match self {
    :own_ids => ran_out(1, 1024, "{step}")
    :sweep if step % 10 == 0 => ran_out(1, 1024)
    :sweep => Run { ..finished(1, 2000), is_retry: step % 10 == 1 }
    :late_retries if step % 2 == 0 => ran_out(1, 1024, "{step}")
    :late_retries => marked(finished(1, 2000, "{step - 90_001}"))
    :one_endless if step % 5 == 0 => marked(ran_out(1, 1024, "endless"))
    :one_endless => finished(1, 2000, "{step}")
  }
}

// Returns how long the runs took to report, or none as soon as that's over the time allowed.
fn Pattern.time_to_report(self, limit: Int?, allowed: Duration) -> Duration? {
  var sizer = Adviser.with_limit([Resource("memory", [1024, 4096])], limit)
  start = Clock.monotonic()
  for step in 0..jobs {
    sizer.report(@run(step))
    if Clock.monotonic() - start > allowed { return none }
  }

  time = Clock.monotonic() - start
  _ = sizer.advise("sweep", 1)
  if limit is some(most) and sizer.forget("sweep") != most { panic("the kind should be full") }
  time
}

fn main() -> u8 {
  var are_quick = true
  for pattern in Pattern.all {
    // The time allowed follows the machine's speed. A search of the jobs takes many times as long.
    unlimited = pattern.time_to_report(none, 100s) else panic("reports take microseconds")
    for limit in [10, 100_000] {
      limited = pattern.time_to_report(limit, unlimited * 10)
      verdict = limited.map(time => "{time}") else "over 10 times that"
      Console.print("{pattern}: {unlimited} with no limit, and {verdict} with one of {limit}")
      if limited is none { are_quick = false }
    }
  }

  if are_quick { 0 } else { 1 }
}
