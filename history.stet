// Records what one kind of job has used of one resource.

import ./evidence { Observation }
import ./run { Run }
import ./stopped { Label, Stopped, was_stopped }
import ./study { Study }

must only panic explicitly

pub type History {
  pub readonly runs: Runs,
  // This is made when it's first needed, and dropped by the next report.
  pub readonly study: Study?,
  stopped_runs: Stopped,
  stopped_jobs: Stopped,
}
  claim @stopped_runs.is_of(@runs.observations, @runs.ids)
  claim @stopped_jobs.is_of(@runs.jobs, @runs.ids)
  claim if @study is some(study) { study.is_of(@runs.observations) }
  claim if @study is some(study) and not @runs.any_finished() { study.models.has_only_limits() }
  // A kept study is never stale.
  claim if @study is not none { identical(@study, @runs.study()) }

// There's an observation for every run, but the fit is of `jobs`, in which a retry takes the place
// of the run before it. Otherwise a job would count once for each try, and large jobs would look
// commoner than they are.
pub type Runs {
  pub readonly observations: List<Observation>,
  pub readonly jobs: List<Observation>,
  // Each run's job id. A fit copies and sorts the observations, which is quicker without their
  // text.
  pub readonly ids: List<Text?>,
}
  claim @jobs.size > 0
  // The next position is never the number of a job that's already here.
  claim every at, seen in @observations { seen.job <= at }
  // Runs with different ids are never one job, since each has the id of its job's first run.
  claim @ids.size == @observations.size
  claim every at, seen in @observations { @ids[at] == @ids[seen.job] }
  // The fit sees only real runs, and loses no finished run and no limit. Only a run with the same
  // id can take another's place in it.
  claim every job in @jobs { @observations.has(job) }
  claim every seen in @observations {
    if seen.need is :exactly(_) {
      @jobs.has(seen)
    } else {
      any job in @jobs {
        job.input == seen.input
          and @ids[job.job] == @ids[seen.job]
          and job.need.too_small() >= seen.need.too_small()
      }
    }
  }

pub fn History.new(first: Observation, job_id: Text?) -> History {
  proved require first.job == 0
  claim identical(result.runs, Runs(first, job_id))

  History {
    runs: Runs(first, job_id),
    study: none,
    stopped_runs: Stopped(first, job_id),
    stopped_jobs: Stopped(first, job_id),
  }
}

pub fn Runs.new(first: Observation, job_id: Text?) -> Runs {
  proved require first.job == 0
  claim result.observations == [first] and result.jobs == [first] and result.ids == [job_id]

  Runs { observations: [first], jobs: [first], ids: [job_id] }
}

// A new run starts the next job, or else belongs to one with its id.
pub spec fn Runs.can_number(self, job: Size, job_id: Text?) -> Bool {
  job == @ids.size or (job < @ids.size and @ids[job] == job_id)
}

// Returns the number of the job that this run would belong to, if it were added.
pub fn History.job_of(self, run: Run) -> Size {
  claim result == run.job(@runs.observations, @runs.ids) and @runs.can_number(result, run.job_id)

  if run.is_retry and @stopped_runs.with_label(run.label()).last() is some(at) {
    @runs.observations[at].job
  } else {
    @runs.observations.size
  }
}

pub fn History.add(edit self, seen: Observation, job_id: Text?, is_retry: Bool) {
  proved require @runs.can_number(seen.job, job_id)
  claim @runs.observations == old @runs.observations + [seen]
  claim @runs.ids == old @runs.ids + [job_id]
  claim @runs.jobs == jobs_after(old @runs.jobs, old @runs.ids, seen, job_id, is_retry)

  @study = none
  @stopped_runs.add(seen, job_id, @runs.observations.size)
  label = Label { input: seen.input, job_id }
  alike = @stopped_jobs.with_label(label)
  if is_retry and alike.find_last_where(at => supersedes(seen, @runs.jobs[at])) is some(rank) {
    @runs.add(seen, job_id, alike[rank])
    if seen.need is :exactly(_) { @stopped_jobs.remove(label, rank) }
  } else {
    @stopped_jobs.add(seen, job_id, @runs.jobs.size)
    @runs.add(seen, job_id, none)
  }
}

fn Runs.add(edit self, seen: Observation, job_id: Text?, replaced: Size?) {
  proved require @can_number(seen.job, job_id)
  proved require if replaced is some(at) {
    at < @jobs.size and supersedes(seen, @jobs[at]) and @ids[@jobs[at].job] == job_id
  }

  @observations.push(seen)
  @ids.push(job_id)
  if replaced is some(at) { @jobs[at] = seen } else { @jobs.push(seen) }
}

// A retry replaces the latest stopped run with its input and id whose limit it confirms. Any other
// run is one more job.
pub spec fn jobs_after(
  jobs: [Observation],
  ids: [Text?],
  seen: Observation,
  job_id: Text?,
  is_retry: Bool,
) -> [Observation] {
  opaque

  repeated = jobs.find_last_where(job => {
    was_stopped(job, Label { input: seen.input, job_id }, ids)
      and job.need is :more_than(limit)
      and seen.need.too_small() >= limit
  })

  if is_retry and repeated is some(at) { jobs.with_item_at(at, seen) } else { jobs + [seen] }
}

// A retry stands in for an earlier run only if it confirms that run's limit, so no limit is lost.
fn supersedes(retry: Observation, earlier: Observation) -> Bool {
  earlier.input == retry.input
    and earlier.need is :more_than(limit)
    and limit <= retry.need.too_small()
}

// Studies the runs, unless that's been done since the last was added.
pub fn History.make_study(edit self) {
  claim identical(@runs, old @runs) and @study is not none

  if @study is none { @study = @runs.study() }
}

// This is optional only because a proof takes a call that doesn't return as none.
pub fn Runs.study(self) -> Study? { Study(@observations, @jobs) }

pub spec fn Runs.any_finished(self) -> Bool {
  any seen in @observations { seen.need is :exactly(_) }
}
