// The remembered runs of one kind, and the jobs that they make up. Jobs are forgotten whole, in the
// order of their latest runs.

import ./run { Run }
import ./stopped { Label }

must only panic explicitly

// Runs are numbered as they're reported, and a job goes by the number of its latest run.
pub type Journal {
  runs: Map<Size, Run> = Map(),
  // The numbers of each job's runs.
  jobs: Map<Size, List<Size>> = Map(),
  // The job of the latest stopped run with each label. An earlier job with that label can get no
  // more runs, and so is always forgotten first.
  stopped_jobs: Map<Label, Size> = Map(),
  // No job has a lower number than this.
  oldest: Size = 0,
  next: Size = 0,
}

pub fn Journal.new() -> Journal { Journal {} }

pub fn Journal.is_empty(self) -> Bool { @runs.is_empty() }

// Returns the runs in the order that they were reported.
pub fn Journal.in_order(self) -> List<Run> { @runs.keys().sorted().map(number => @runs[number]) }

pub fn Journal.add(edit self, run: Run) {
  var numbers = List<Size>()
  if run.is_retry and @stopped_jobs.get(run.label()) is some(job) {
    numbers = @jobs.swap_remove(job) else panic("a label is forgotten with its job")
  }

  if run.ran_out() or not numbers.is_empty() { @stopped_jobs[run.label()] = @next }
  numbers.push(@next)
  @jobs[@next] = numbers
  @runs[@next] = run
  @next += 1
}

// Forgets all but the latest `keep` jobs, and returns how many went.
pub fn Journal.forget(edit self, keep: Int) -> Size {
  require keep >= 0

  gone = max(@jobs.size - keep, 0)
  while @jobs.size > keep { @pass_oldest() }

  // A map would otherwise hold on to the room that it once needed.
  if gone > keep {
    @runs.shrink_to_fit()
    @jobs.shrink_to_fit()
    @stopped_jobs.shrink_to_fit()
  }

  gone
}

// Forgets the job numbered `oldest`, unless a retry has since given it a later number.
fn Journal.pass_oldest(edit self) {
  job = @oldest
  @oldest += 1
  numbers = @jobs.swap_remove(job) else return
  label = @runs[job].label()
  if @stopped_jobs.get(label) == job { @stopped_jobs.swap_remove(label) }
  for number in numbers { @runs.swap_remove(number) }
}
