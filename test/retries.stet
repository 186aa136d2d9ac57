// Checks that a marked retry is about as quick to report as any other run, in a long history.

import adviser { Adviser, Amount, Resource, Run, Usage }

const jobs = 400_000

fn run_of(input_size: Amount, memory: Usage, disk_peak: Amount) -> Run {
  disk = Usage { grant: 1000, peak: disk_peak, ran_out: false }
  Run { kind: "job", input_size, usage: Map.of_pairs([("memory", memory), ("disk", disk)]) }
}

// One job in ten runs out, and is run again when the whole batch has ended.
fn runs(is_marked: Bool) -> List<Run> {
  var all = List<Run>(), later = List<Run>()
  for job in 0..jobs {
    finish = run_of(job, Usage { grant: 4096, peak: 2000, ran_out: false }, 500)
    if job % 10 == 0 {
      all.push(run_of(job, Usage { grant: 1024, peak: 1024, ran_out: true }, 400))
      later.push(Run { ..finish, is_retry: is_marked })
    } else {
      all.push(finish)
    }
  }

  all + later
}

// Returns how long the runs took to report, or none as soon as that's over the limit.
fn time_to_report(all: [Run], limit: Duration) -> Duration? {
  var sizer = Adviser([Resource("memory", [1024, 4096]), Resource("disk", [1000])])
  start = Clock.monotonic()
  for run in all {
    sizer.report(run)
    if Clock.monotonic() - start > limit { return none }
  }

  Clock.monotonic() - start
}

fn main() -> u8 {
  // The limit follows the machine's speed. A search of the history takes hundreds of times as long.
  unmarked = time_to_report(runs(false), 10m) else panic("plain runs are quick")
  marked = time_to_report(runs(true), unmarked * 20) else {
    Console.print("unmarked runs took {unmarked}, and marked ones over 20 times that")
    return 1
  }

  Console.print("unmarked runs took {unmarked}, and marked ones {marked}")
  0
}
