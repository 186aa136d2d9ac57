// What one kind of job has used of one resource.

import ./amount { Amount }
import ./by_input { ByInput }
import ./ends { Models }
import ./evidence { Observation, Shortfall, counts, has_fitted, has_three_runaways, stands }
import ./peers { Peers }
import ./resource { NoSizeFits, Plan, Resource }
import ./run { Run }
import ./stopped { Label, Stopped, was_stopped }

must only panic explicitly

// One or two runaways may just have leaked, and a job that's refused never runs to show otherwise.
const runaways_to_refuse = 3

pub type History {
  pub readonly runs: Runs,
  // This is made when it's first needed, and dropped by the next report.
  study: Study?,
  stopped_runs: Stopped,
  stopped_jobs: Stopped,
}
  claim @stopped_runs.is_of(@runs.observations, @runs.ids)
  claim @stopped_jobs.is_of(@runs.jobs, @runs.ids)
  claim if @study is some(study) { study.is_of(@runs.observations) }
  claim if @study is some(study) and not @runs.any_finished() { study.models.has_only_limits() }
  // A kept study is never stale.
  claim if @study is not none { identical(@study, @runs.study()) }

// There's an observation for every run, but the fit is of `jobs`, in which a retry takes the place
// of the run before it. Otherwise a job would count once for each try, and large jobs would look
// commoner than they are.
pub type Runs {
  pub readonly observations: List<Observation>,
  pub readonly jobs: List<Observation>,
  // Each run's job id. A fit copies and sorts the observations, which is quicker without their
  // text.
  pub readonly ids: List<Text?>,
}
  claim @jobs.size > 0
  // The next position is never the number of a job that's already here.
  claim every at, seen in @observations { seen.job <= at }
  // Runs with different ids are never one job, since each has the id of its job's first run.
  claim @ids.size == @observations.size
  claim every at, seen in @observations { @ids[at] == @ids[seen.job] }
  // The fit sees only real runs, and loses no finished run and no limit. Only a run with the same
  // id can take another's place in it.
  claim every job in @jobs { @observations.has(job) }
  claim every seen in @observations {
    if seen.need is :exactly(_) {
      @jobs.has(seen)
    } else {
      any job in @jobs {
        job.input == seen.input
          and @ids[job.job] == @ids[seen.job]
          and job.need.too_small() >= seen.need.too_small()
      }
    }
  }

type Study {
  models: Models,
  jobs: ByInput,
  standing: List<Observation>,
  // Which runaways count depends on the ceiling, so they're looked up in every run, by input.
  runs: List<Observation>,
  job_count: Size,
}

fn Study.new(runs: Runs) -> Study {
  claim result.is_of(runs.observations)
  claim if not runs.any_finished() { result.models.has_only_limits() }

  jobs = ByInput(runs.jobs)
  Study {
    models: Models(runs.jobs, jobs),
    jobs,
    standing: evidence.standing(runs.observations),
    runs: runs.observations.sorted_by(seen => seen.input),
    job_count: evidence.count_jobs(runs.observations),
  }
}

spec fn Study.is_of(self, observations: [Observation]) -> Bool {
  (every seen in observations {
    if stands(seen, observations) { @standing.has(seen) }
  })
    and (every seen in @standing { observations.has(seen) and stands(seen, observations) })
    and (every seen in observations {
      if seen.need is :exactly(peak) { has_fitted(seen.input, peak, @standing) }
    })
    and (every seen in observations { @runs.has(seen) })
    and (every seen in @runs { observations.has(seen) })
    and every i in 0..@runs.size {
      every j in 0..i { @runs[j].input <= @runs[i].input }
    }
}

pub fn History.new(first: Observation, job_id: Text?) -> History {
  proved require first.job == 0
  claim identical(result.runs, Runs(first, job_id))

  History {
    runs: Runs(first, job_id),
    study: none,
    stopped_runs: Stopped(first, job_id),
    stopped_jobs: Stopped(first, job_id),
  }
}

pub fn Runs.new(first: Observation, job_id: Text?) -> Runs {
  proved require first.job == 0
  claim result.observations == [first] and result.jobs == [first] and result.ids == [job_id]

  Runs { observations: [first], jobs: [first], ids: [job_id] }
}

// A new run starts the next job, or else belongs to one with its id.
pub spec fn Runs.can_number(self, job: Size, job_id: Text?) -> Bool {
  job == @ids.size or (job < @ids.size and @ids[job] == job_id)
}

// Returns the number of the job that this run would belong to, if it were added.
pub fn History.job_of(self, run: Run) -> Size {
  claim result == run.job(@runs.observations, @runs.ids) and @runs.can_number(result, run.job_id)

  if run.is_retry and @stopped_runs.with_label(run.label()).last() is some(at) {
    @runs.observations[at].job
  } else {
    @runs.observations.size
  }
}

pub fn History.add(edit self, seen: Observation, job_id: Text?, is_retry: Bool) {
  proved require @runs.can_number(seen.job, job_id)
  claim @runs.observations == old @runs.observations + [seen]
  claim @runs.ids == old @runs.ids + [job_id]
  claim @runs.jobs == jobs_after(old @runs.jobs, old @runs.ids, seen, job_id, is_retry)

  @study = none
  @stopped_runs.add(seen, job_id, @runs.observations.size)
  label = Label { input: seen.input, job_id }
  alike = @stopped_jobs.with_label(label)
  if is_retry and alike.find_last_where(at => supersedes(seen, @runs.jobs[at])) is some(rank) {
    @runs.add(seen, job_id, alike[rank])
    if seen.need is :exactly(_) { @stopped_jobs.remove(label, rank) }
  } else {
    @stopped_jobs.add(seen, job_id, @runs.jobs.size)
    @runs.add(seen, job_id, none)
  }
}

fn Runs.add(edit self, seen: Observation, job_id: Text?, replaced: Size?) {
  proved require @can_number(seen.job, job_id)
  proved require if replaced is some(at) {
    at < @jobs.size and supersedes(seen, @jobs[at]) and @ids[@jobs[at].job] == job_id
  }

  @observations.push(seen)
  @ids.push(job_id)
  if replaced is some(at) { @jobs[at] = seen } else { @jobs.push(seen) }
}

// A retry replaces the latest stopped run with its input and id whose limit it confirms. Any other
// run is one more job.
pub spec fn jobs_after(
  jobs: [Observation],
  ids: [Text?],
  seen: Observation,
  job_id: Text?,
  is_retry: Bool,
) -> [Observation] {
  opaque

  repeated = jobs.find_last_where(job => {
    was_stopped(job, Label { input: seen.input, job_id }, ids)
      and job.need is :more_than(limit)
      and seen.need.too_small() >= limit
  })

  if is_retry and repeated is some(at) { jobs.with_item_at(at, seen) } else { jobs + [seen] }
}

// A retry stands in for an earlier run only if it confirms that run's limit, so no limit is lost.
fn supersedes(retry: Observation, earlier: Observation) -> Bool {
  earlier.input == retry.input
    and earlier.need is :more_than(limit)
    and limit <= retry.need.too_small()
}

// For a retry, `too_small` and `at_least` give what this job's own last run showed and was granted.
pub fn History.plan(
  edit self,
  resource: Resource,
  input: Amount,
  too_small: Shortfall = -1,
  at_least: Amount = 0,
) -> Plan fails NoSizeFits {
  spec observations = old @runs.observations
  spec fresh = (old @runs).answer(resource, input, too_small, at_least)

  claim identical(@runs, old @runs)
  claim if fails NoSizeFits(refusal) {
    refusal.resource == resource.name and refusal.largest == resource.largest()
  }

  claim if succeeds { fresh is some(:plan(plan)) and identical(plan, result) }
  claim if fails NoSizeFits(refusal) {
    fresh is some(:refusal(other)) and identical(other, refusal)
  }

  claim if succeeds {
    resource.allows(result) and clears(result.grant, input, resource.largest(), observations)
  }

  claim if succeeds {
    result.grant > too_small and result.grant >= min(at_least, resource.largest())
  }

  claim (fails NoSizeFits { reason: :seen_above(_), .. })
    == (too_small >= resource.largest()
      or has_three_runaways(input, resource.largest(), observations))

  claim if fails NoSizeFits { reason: :estimated(need), .. } {
    @runs.is_hopeless(input, resource.largest()) and @runs.estimate(input) == need
  }

  claim if fails NoSizeFits { reason: :estimated(_), .. } {
    @runs.any_finished() and not has_fitted(input, resource.largest(), observations)
  }

  claim if succeeds { not @runs.is_hopeless(input, resource.largest()) }

  if @study is none { @study = @runs.study() }
  study = @study else panic("the study was just made")
  study.plan(resource, input, too_small, at_least)
}

fn Study.plan(
  self,
  resource: Resource,
  input: Amount,
  too_small: Shortfall,
  at_least: Amount,
) -> Plan fails NoSizeFits {
  largest = resource.largest()
  fitted = evidence.any_fitted(input, largest, @standing)
  peers = Peers(@jobs, @models.at(input), input, too_small)
  bounds = @bounds(input, largest, peers)
  known = max(too_small, bounds.too_small)
  plan = resource.plan(@models, input, known, max(at_least, bounds.least_grant), fitted, peers)
  Plan {
    ..plan,
    risk: max(plan.risk, bounds.least_risk),
    risk_of_no_fit: max(plan.risk_of_no_fit, bounds.least_risk),
  }
}

// What the floors mean for a job. Its risks take only `too_small` as known.
data Bounds { too_small: Shortfall, least_grant: Amount, least_risk: F64 = 0.0 }

fn Study.bounds(self, input: Amount, largest: Amount, peers: Peers) -> Bounds {
  claim every observations: List<Observation> {
    if @is_of(observations) {
      (result.too_small >= largest) == has_three_runaways(input, largest, observations)
    }
  }

  claim result.least_grant <= largest
  claim every observations: List<Observation> {
    if @is_of(observations) { clears(result.least_grant, input, largest, observations) }
  }

  unfitted = @unfitted(input, largest)
  runaways = evidence.runaways(input, largest, unfitted, runaways_to_refuse)
  if runaways.size >= runaways_to_refuse {
    prove runaways[0].job != runaways[1].job
      and runaways[0].job != runaways[2].job
      and runaways[1].job != runaways[2].job
      and unfitted.has(runaways[0])
      and unfitted.has(runaways[1])
      and unfitted.has(runaways[2])
    return Bounds { too_small: evidence.too_small_for(input, unfitted), least_grant: largest }
  }

  // The risks take no floor as known, since a runaway's earlier tries leave lower floors too. And
  // the fit can pass through a runaway, which then leaves no error to raise them.
  if not runaways.is_empty() {
    least_risk = F64(runaways.size) / F64(@job_count + 1)
    return Bounds { too_small: -1, least_grant: largest, least_risk }
  }

  floor = evidence.too_small_for(input, @standing)
  if floor >= largest { panic("a runaway that stands as a floor also counts") }

  // A floor can rest on one run, so many peers outweigh it. And if the risks took an odd job's
  // floor as known, they'd follow its rise.
  odd_jobs = @models.at(input).odd_jobs
  too_small = if peers.have_a_say() {
    -1
  } else if odd_jobs.is_empty() {
    floor
  } else {
    evidence.too_small_for(input, @standing.filter(seen => not odd_jobs.has(seen.job)))
  }

  Bounds { too_small, least_grant: floor + 1 }
}

// Returns the runs with no larger an input than this one, and a larger input than any that has
// fitted. The runaways among them are the ones that count.
fn Study.unfitted(self, input: Amount, largest: Amount) -> [Observation] {
  claim every observations: List<Observation> {
    if @is_of(observations) {
      (every seen in result {
        observations.has(seen) and not has_fitted(seen.input, largest, observations)
      })
        and every seen in observations {
          result.has(seen) or seen.input > input or has_fitted(seen.input, largest, observations)
        }
    }
  }

  if evidence.any_fitted(input, largest, @standing) { return [] }
  fitted = evidence.largest_fitted(largest, @standing)
  no_larger = @runs[..@runs.partition_point(seen => seen.input <= input)]
  no_larger[no_larger.partition_point(seen => seen.input <= fitted)..]
}

// The grant is the largest size, or else more than whatever still stands as too small for this
// input or a smaller one, and no runaway counts against it.
pub spec fn clears(grant: Int, input: Int, largest: Int, observations: [Observation]) -> Bool {
  grant == largest or every seen in observations {
    not counts(seen, input, largest, observations)
      and if seen.input <= input and stands(seen, observations) { grant > seen.need.too_small() }
  }
}

pub type Answer = plan(Plan) | refusal(NoSizeFits)

// What these runs alone give, with nothing kept from an earlier call. Proofs about callers only
// need to know that the same runs give the same answer, so it's opaque.
pub spec fn Runs.answer(
  self,
  resource: Resource,
  input: Amount,
  too_small: Shortfall,
  at_least: Amount,
) -> Answer? {
  opaque

  @work_out(resource, input, too_small, at_least)
}

// This and the next are optional only because a proof takes a call that doesn't return as none.
fn Runs.study(self) -> Study? { Study(self) }

fn Runs.work_out(
  self,
  resource: Resource,
  input: Amount,
  too_small: Shortfall,
  at_least: Amount,
) -> Answer? {
  study = try @study()
  plan = study.plan(resource, input, too_small, at_least) catch refusal { return :refusal(refusal) }

  :plan(plan)
}

pub spec fn Runs.any_finished(self) -> Bool {
  any seen in @observations { seen.need is :exactly(_) }
}

// The least that a new fit of these runs says a job with this input could need.
pub spec fn Runs.estimate(self, input: Amount) -> F64? {
  opaque

  @least_need(input)
}

fn Runs.least_need(self, input: Amount) -> F64? { (try @study()).models.least_need(input) }

// The estimate is above the largest size, and no job with as large an input has fitted in that.
pub spec fn Runs.is_hopeless(self, input: Amount, largest: Amount) -> Bool {
  @estimate(input) is some(need)
    and need > F64(largest)
    and not has_fitted(input, largest, @observations)
}
