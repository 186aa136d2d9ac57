// What one kind of job has used of one resource.

import ./amount { Amount }
import ./evidence { Observation, Shortfall, has_fitted, has_three_runaways, stands }
import ./forecast { Model }
import ./resource { NoSizeFits, Plan, Resource }

must only panic explicitly

// One or two runaways may just have leaked, and a job that's refused never runs to show otherwise.
const runaways_to_refuse = 3

pub type History {
  // There's an observation for every run, but the fit is of `jobs`, in which a retry takes the
  // place of the run before it. Otherwise a job would count once for each try, and large jobs would
  // look commoner than they are.
  pub readonly observations: List<Observation>,
  jobs: List<Observation>,
  // This is made when it's first needed, and dropped by the next report.
  study: Study?,
}
  claim @jobs.size > 0
  claim if @study is some(study) { study.is_of(@observations) }

type Study { model: Model, standing: List<Observation> }

spec fn Study.is_of(self, observations: [Observation]) -> Bool {
  (every seen in observations {
    if stands(seen, observations) { @standing.has(seen) }
  })
    and (every seen in @standing { observations.has(seen) and stands(seen, observations) })
    and every seen in observations {
      if seen.need is :exactly(peak) { has_fitted(seen.input, peak, @standing) }
    }
}

pub fn History.new(first: Observation) -> History {
  claim result.observations == [first]

  History { observations: [first], jobs: [first], study: none }
}

pub fn History.add(edit self, seen: Observation, is_retry: Bool) {
  claim @observations == old @observations + [seen]

  @study = none
  @observations.push(seen)
  if is_retry and @jobs.find_last_where(earlier => supersedes(seen, earlier)) is some(at) {
    @jobs[at] = seen
  } else {
    @jobs.push(seen)
  }
}

// A retry stands in for an earlier run only if it confirms that run's limit, so no limit is lost.
fn supersedes(retry: Observation, earlier: Observation) -> Bool {
  earlier.input == retry.input
    and earlier.need is :more_than(limit)
    and limit <= retry.need.too_small()
}

// For a retry, `too_small` and `at_least` give what this job's own last run showed and was granted.
pub fn History.plan(
  edit self,
  resource: Resource,
  input: Amount,
  too_small: Shortfall = -1,
  at_least: Amount = 0,
) -> Plan fails NoSizeFits {
  claim @observations == old @observations
  claim if succeeds {
    resource.allows(result) and clears(result.grant, input, resource.largest(), @observations)
  }

  claim if succeeds {
    result.grant > too_small and result.grant >= min(at_least, resource.largest())
  }

  claim (fails NoSizeFits { reason: :seen_above(_), .. })
    == (too_small >= resource.largest()
      or has_three_runaways(input, resource.largest(), @observations))

  claim if fails NoSizeFits { reason: :estimated(_), .. } {
    not has_fitted(input, resource.largest(), @observations)
  }

  if @study is none {
    @study = Study { model: Model(@jobs), standing: evidence.standing(@observations) }
  }

  study = @study else panic("the study was just made")
  floor = evidence.too_small_for(input, study.standing)
  largest = resource.largest()
  fitted = evidence.any_fitted(input, largest, study.standing)
  if floor >= largest
      and evidence.runaways(input, largest, study.standing, runaways_to_refuse).size
        < runaways_to_refuse {
    // The risks take no floor as known, since a runaway's earlier tries leave lower floors too.
    return resource.plan(study.model, input, too_small, largest, fitted)
  }

  resource.plan(study.model, input, max(too_small, floor), at_least, fitted)
}

// The grant is the largest size, or else more than whatever still stands as too small for this
// input or a smaller one.
pub spec fn clears(grant: Int, input: Int, largest: Int, observations: [Observation]) -> Bool {
  grant == largest or every seen in observations {
    if seen.input <= input and stands(seen, observations) { grant > seen.need.too_small() }
  }
}
