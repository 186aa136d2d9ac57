// Checks that a marked retry is about as quick to report as any other run, in a long history,
// wherever the run that it repeats is, and whether or not there is one.

import adviser { Adviser, Resource, Run }

import /tests/helpers { fitted, killed, run_of }

const jobs = 400_000

// When a retry is reported. `alone` means that the run before it never was.
type Order = at_once | after_the_batch | alone

// A retry that uses less disk than the stopped run did confirms no bound on it.
data Batch { order: Order, inputs: Size, uses_less_disk: Bool, has_ids: Bool }

// One job in ten runs out, and is run again.
fn Batch.runs(self, is_marked: Bool) -> List<Run> {
  var all = List<Run>(), later = List<Run>()
  for job in 0..jobs {
    input_size = job % @inputs
    job_id: Text? = if @has_ids { "job {job}" } else { none }
    finish = run_of(input_size, fitted(4096, 2000), fitted(1000, 500), job_id)
    if job % 10 != 0 {
      all.push(finish)
      continue
    }

    if @order is not :alone {
      disk = fitted(1000, if @uses_less_disk { 600 } else { 400 })
      all.push(run_of(input_size, killed(1024), disk, job_id))
    }

    retry = Run { ..finish, is_retry: is_marked }
    if @order is :after_the_batch { later.push(retry) } else { all.push(retry) }
  }

  all + later
}

// Returns how long the runs took to report, or none as soon as that's over the limit.
fn time_to_report(all: [Run], limit: Duration) -> Duration? {
  var sizer = Adviser([Resource("memory", [1024, 4096]), Resource("disk", [1000])])
  start = Clock.monotonic()
  for run in all {
    sizer.report(run)
    if Clock.monotonic() - start > limit { return none }
  }

  Clock.monotonic() - start
}

fn Batch.is_quick(self) -> Bool {
  // The limit follows the machine's speed. A search of the history takes many times as long.
  unmarked = time_to_report(@runs(false), 10m) else panic("plain runs are quick")
  marked = time_to_report(@runs(true), unmarked * 20)
  verdict = marked.map(time => "{time}") else "over 20 times that"
  Console.print("{self}: unmarked runs took {unmarked}, and marked ones {verdict}")
  marked is not none
}

fn main() -> u8 {
  var are_quick = true
  for order in Order.all {
    // A retry has to pass each stopped run with its input and id whose bound it doesn't confirm, so
    // such runs aren't all given one input unless they have ids.
    for (inputs, uses_less_disk) in [(1, false), (jobs, false), (1001, true), (jobs, true)] {
      batch = Batch { order, inputs, uses_less_disk, has_ids: false }
      if not batch.is_quick() { are_quick = false }
    }

    for uses_less_disk in [false, true] {
      sweep = Batch { order, inputs: 1, uses_less_disk, has_ids: true }
      if not sweep.is_quick() { are_quick = false }
    }
  }

  if are_quick { 0 } else { 1 }
}
