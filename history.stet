// Records what one kind of job has used of one resource.

import ./evidence { Observation }
import ./matching { supersedes }
import ./run { Run }
import ./stopped { Label, Stopped, was_stopped }
import ./study { Study }

must only panic explicitly

pub type History {
  pub readonly runs: Runs,
  // This is made when it's first needed, and dropped by the next report.
  pub readonly study: Study?,
  // A marked retry is looked up in the first for runaways, and in the second for the fit.
  stopped_runs: Stopped,
  stopped_in_fit: Stopped,
}
  claim @stopped_runs.is_of(@runs.observations, @runs.ids)
  claim @stopped_in_fit.is_of(@runs.in_fit, @runs.ids)
  claim if @study is some(study) { study.is_of(@runs.observations) }
  claim if @study is some(study) and not @runs.any_finished() { study.models.has_only_limits() }
  // A kept study is never stale.
  claim if @study is not none { identical(@study, @runs.study()) }

// There's an observation for every run, but in the fit a retry takes the place of the run before
// it. Otherwise a job would count once for each try, and large jobs would look commoner than they
// are.
pub type Runs {
  pub readonly observations: List<Observation>,
  pub readonly in_fit: List<Observation>,
  // Each run's job id. A fit copies and sorts the observations, which is quicker without their
  // text.
  pub readonly ids: List<Text?>,
}
  claim @in_fit.size > 0
  // The next position is never the number of a job that's already here.
  claim every at, seen in @observations { seen.job <= at }
  // Runs with different ids are never one job, since each has the id of its job's first run.
  claim @ids.size == @observations.size
  claim every at, seen in @observations { @ids[at] == @ids[seen.job] }
  // The fit sees only real runs, and loses no finished run and no limit. Only a run with the same
  // id can take another's place in it.
  claim every kept in @in_fit { @observations.has(kept) }
  claim every seen in @observations {
    if seen.need is :exactly(_) {
      @in_fit.has(seen)
    } else {
      any kept in @in_fit {
        kept.input == seen.input
          and @ids[kept.job] == @ids[seen.job]
          and kept.need.too_small() >= seen.need.too_small()
      }
    }
  }

pub fn History.new(first: Observation, job_id: Text?) -> History {
  proved require first.job == 0
  claim identical(result.runs, Runs(first, job_id))

  History {
    runs: Runs(first, job_id),
    study: none,
    stopped_runs: Stopped(first, job_id),
    stopped_in_fit: Stopped(first, job_id),
  }
}

pub fn Runs.new(first: Observation, job_id: Text?) -> Runs {
  proved require first.job == 0
  claim result.observations == [first] and result.in_fit == [first] and result.ids == [job_id]

  Runs { observations: [first], in_fit: [first], ids: [job_id] }
}

// A new run starts the next job, or else belongs to one with its id.
pub spec fn Runs.can_number(self, job: Size, job_id: Text?) -> Bool {
  job == @ids.size or (job < @ids.size and @ids[job] == job_id)
}

// Returns the number of the job that this run would belong to, if it were added.
pub fn History.job_of(self, run: Run) -> Size {
  claim result == run.job(@runs.observations, @runs.ids) and @runs.can_number(result, run.job_id)

  if matching.for_runaways(run, @stopped_runs) is some(at) {
    @runs.observations[at].job
  } else {
    @runs.observations.size
  }
}

pub fn History.add(edit self, seen: Observation, job_id: Text?, is_retry: Bool) {
  proved require @runs.can_number(seen.job, job_id)
  claim @runs.observations == old @runs.observations + [seen]
  claim @runs.ids == old @runs.ids + [job_id]
  claim @runs.in_fit == in_fit_after(old @runs.in_fit, old @runs.ids, seen, job_id, is_retry)

  spec before = @stopped_in_fit
  spec in_fit = @runs.in_fit
  spec ids = @runs.ids
  @study = none
  @stopped_runs.add(seen, job_id, @runs.observations.size)
  label = Label { input: seen.input, job_id }
  alike = @stopped_in_fit.with_label(label)
  if is_retry and matching.for_the_fit(seen, alike, @runs.in_fit) is some(rank) {
    @runs.add(seen, job_id, alike[rank])
    if seen.has_finished() { @stopped_in_fit.remove(label, rank) }
    proof stopped.after_replacing(before, @stopped_in_fit, in_fit, ids, seen, job_id, rank)
  } else {
    @stopped_in_fit.add(seen, job_id, @runs.in_fit.size)
    @runs.add(seen, job_id, none)
  }
}

fn Runs.add(edit self, seen: Observation, job_id: Text?, replaced: Size?) {
  proved require @can_number(seen.job, job_id)
  proved require if replaced is some(at) {
    at < @in_fit.size and supersedes(seen, @in_fit[at]) and @ids[@in_fit[at].job] == job_id
  }

  @observations.push(seen)
  @ids.push(job_id)
  if replaced is some(at) { @in_fit[at] = seen } else { @in_fit.push(seen) }
}

// A retry replaces the latest stopped run with its input and id whose limit it confirms. Any other
// run is added.
pub spec fn in_fit_after(
  in_fit: [Observation],
  ids: [Text?],
  seen: Observation,
  job_id: Text?,
  is_retry: Bool,
) -> [Observation] {
  opaque

  repeated = in_fit.find_last_where(earlier => {
    was_stopped(earlier, Label { input: seen.input, job_id }, ids)
      and earlier.need is :more_than(limit)
      and seen.need.too_small() >= limit
  })

  if is_retry and repeated is some(at) { in_fit.with_item_at(at, seen) } else { in_fit + [seen] }
}

// Studies the runs, unless that's been done since the last was added.
pub fn History.make_study(edit self) {
  claim identical(@runs, old @runs) and @study is not none

  if @study is none { @study = @runs.study() }
}

// This is optional only because a proof takes a call that doesn't return as none.
pub fn Runs.study(self) -> Study? { Study(@observations, @in_fit) }

pub spec fn Runs.any_finished(self) -> Bool {
  any seen in @observations { seen.need is :exactly(_) }
}
