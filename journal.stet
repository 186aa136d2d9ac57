// The remembered runs of one kind, and the jobs that they make up. Jobs are forgotten whole, in the
// order of their latest runs.

import ./matching
import ./run { Run }
import ./stopped { Label }

must only panic explicitly

// Runs are numbered as they're reported, and a job goes by the number of its latest run.
pub type Journal {
  runs: Map<Size, Run> = Map(),
  // The numbers of each job's runs.
  jobs: Map<Size, List<Size>> = Map(),
  // The job of the latest stopped run with each label. An earlier job with that label can get no
  // more runs, and so is always forgotten first.
  latest_stopped: Map<Label, Size> = Map(),
  // No job has a lower number than this.
  oldest: Size = 0,
  next: Size = 0,
}
  claim every job, numbers in @jobs {
    job >= @oldest
      and numbers.has(job)
      and every number in numbers { number <= job and @runs.has(number) }
  }
  // Each run belongs to just one job.
  claim every number, _ in @runs {
    number < @next and any _, numbers in @jobs { numbers.has(number) }
  }
  claim every job, numbers in @jobs {
    every other, others in @jobs {
      job == other or every number in numbers { not others.has(number) }
    }
  }
  claim every label, job in @latest_stopped { @jobs.has(job) and @runs.get(job)?.label() == label }
  claim @oldest <= @next

pub fn Journal.new() -> Journal {
  claim result.reported().is_empty() and result.job_count() == 0

  Journal {}
}

pub spec fn Journal.reported(self) -> [Run] { by_number(@runs) }

spec fn by_number(runs: Map<Size, Run>) -> [Run] {
  opaque

  runs.keys().sorted().map(number => runs[number])
}

proof fn comes_last(before: Map<Size, Run>, after: Map<Size, Run>, last: Size, run: Run) {
  require after.keys() == before.keys() + [last] and identical(after.get(last), run)
  require every number, each in before { number < last and identical(after.get(number), each) }
  claim identical(by_number(after), by_number(before) + [run])

  prove after.keys().sorted() == before.keys().sorted() + [last]
}

pub spec fn Journal.job_count(self) -> Int { @jobs.size }

// The run is the latest job, or has made its job the latest. Every other job is as it was.
pub spec fn Journal.has_one_more_run_than(self, before: Journal, run: Run) -> Bool {
  latest = before.next
  numbers = @jobs.get(latest) else return false
  (every job, others in before.jobs {
    @jobs.get(job) == others or (run.is_retry and numbers == others + [latest])
  })
    and before.job_count() <= @job_count() <= before.job_count() + 1
    and (run.is_retry or @job_count() > before.job_count())
}

// Each job here was in `before`, with just the same runs, and is more recent than any that's gone.
pub spec fn Journal.has_latest_of(self, before: Journal) -> Bool {
  opaque

  (every job, numbers in @jobs {
    before.jobs.get(job) == numbers
      and every number in numbers { identical(@runs.get(number), before.runs.get(number)) }
  })
    and every gone, _ in before.jobs {
      @jobs.has(gone) or every job, _ in @jobs { job > gone }
    }
}

// These are the latest jobs of `before`, and as many of them as `keep` allows.
pub spec fn Journal.is_cut_from(self, before: Journal, keep: Int?) -> Bool {
  if keep is some(most) and before.job_count() > most {
    @job_count() == most and @has_latest_of(before)
  } else {
    @job_count() == before.job_count()
      and identical(@reported(), before.reported())
      and @has_latest_of(before)
  }
}

// The run was added to `before`, and then only the jobs over the limit were forgotten.
pub spec fn Journal.is_after(self, before: Journal, run: Run, limit: Int?) -> Bool {
  any grown: Journal {
    identical(grown.reported(), before.reported() + [run])
      and grown.has_one_more_run_than(before, run)
      and @is_cut_from(grown, limit)
  }
}

pub fn Journal.is_empty(self) -> Bool {
  claim result == @reported().is_empty() and result == (@job_count() == 0)

  @runs.is_empty()
}

// Returns the runs in the order that they were reported.
pub fn Journal.in_order(self) -> List<Run> {
  claim identical(result, @reported())

  @runs.keys().sorted().map(number => @runs[number])
}

pub fn Journal.add(edit self, run: Run) {
  claim identical(@reported(), (old self).reported() + [run])
  claim @has_one_more_run_than(old self, run)

  var numbers = List<Size>()
  if matching.for_forgetting(run, @latest_stopped) is some(job) {
    numbers = @jobs.swap_remove(job) else panic("a label is forgotten with its job")
  }

  if run.ran_out() or not numbers.is_empty() { @latest_stopped[run.label()] = @next }
  numbers.push(@next)
  @jobs[@next] = numbers
  spec before = @runs
  @runs[@next] = run
  proof comes_last(before, @runs, @next, run)
  @next += 1
}

// Forgets all but the latest `keep` jobs, and returns how many went.
pub fn Journal.forget(edit self, keep: Int) -> Size {
  require keep >= 0
  claim result == max((old self).job_count() - keep, 0)
    and @job_count() == (old self).job_count() - result
  claim @has_latest_of(old self)
  claim if result == 0 { identical(self, old self) }

  gone = max(@jobs.size - keep, 0)
  while @jobs.size > keep {
    invariant every job, numbers in @jobs { (old @jobs).get(job) == numbers }
    invariant every number, run in @runs { identical((old @runs).get(number), run) }
    invariant every job, _ in old @jobs { @jobs.has(job) or job < @oldest }

    @pass_oldest()
  }

  // A map would otherwise hold on to the room that it once needed.
  if gone > keep {
    @runs.shrink_to_fit()
    @jobs.shrink_to_fit()
    @latest_stopped.shrink_to_fit()
  }

  gone
}

// Forgets the job numbered `oldest`, unless a retry has since given it a later number.
fn Journal.pass_oldest(edit self) {
  proved require @jobs.size > 0
  claim @oldest == old @oldest + 1 and old @jobs.size - 1 <= @jobs.size <= old @jobs.size
  claim every job: Size { job == old @oldest or @jobs.get(job) == (old @jobs).get(job) }
  claim every number, run in @runs { identical((old @runs).get(number), run) }

  job = @oldest
  @oldest += 1
  numbers = @jobs.swap_remove(job) else return
  label = @runs[job].label()
  if @latest_stopped.get(label) == job { @latest_stopped.swap_remove(label) }
  for number in numbers { @runs.swap_remove(number) }
}
