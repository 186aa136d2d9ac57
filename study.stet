// What one kind's runs show of one resource: the fit, the floors and the runaways. It's worked out
// once, and then serves any job and any ceiling.

import ./amount { Amount }
import ./by_input { ByInput }
import ./models { Models }
import ./evidence { Observation, Shortfall, counts, has_fitted, has_three_runaways, stands }

must only panic explicitly

pub type Study {
  pub readonly models: Models,
  pub readonly in_fit: ByInput,
  pub readonly job_count: Size,
  standing: List<Observation>,
  // Which runaways count depends on the ceiling, so they're looked up in every run, by input.
  all_by_input: List<Observation>,
}

// `in_fit` is the observations, less those that a retry has replaced.
pub fn Study.new(observations: [Observation], in_fit: [Observation]) -> Study {
  require in_fit.size > 0
  claim result.is_of(observations)
  claim if in_fit.all(seen => seen.need is :more_than(_)) { result.models.has_only_limits() }

  by_input = ByInput(in_fit)
  Study {
    models: Models(in_fit, by_input),
    in_fit: by_input,
    job_count: evidence.count_jobs(observations),
    standing: evidence.standing(observations),
    all_by_input: observations.sorted_by(seen => seen.input),
  }
}

pub spec fn Study.is_of(self, observations: [Observation]) -> Bool {
  (every seen in observations {
    if stands(seen, observations) { @standing.has(seen) }
  })
    and (every seen in @standing { observations.has(seen) and stands(seen, observations) })
    and (every seen in observations {
      if seen.need is :exactly(peak) { has_fitted(seen.input, peak, @standing) }
    })
    and (every seen in observations { @all_by_input.has(seen) })
    and (every seen in @all_by_input { observations.has(seen) })
    and every i in 0..@all_by_input.size {
      every j in 0..i { @all_by_input[j].input <= @all_by_input[i].input }
    }
}

// Returns whether a job with at least this input has finished within this size.
pub fn Study.any_fitted(self, input: Amount, size: Amount) -> Bool {
  claim every observations: List<Observation> {
    if @is_of(observations) { result == has_fitted(input, size, observations) }
  }

  evidence.any_fitted(input, size, @standing)
}

// Returns the largest amount that still stands as too small for this input or a smaller one.
pub fn Study.floor(self, input: Amount) -> Shortfall {
  claim every observations: List<Observation> {
    if @is_of(observations) {
      every seen in observations {
        if seen.input <= input and stands(seen, observations) { seen.need.too_small() <= result }
      }
    }
  }

  evidence.too_small_for(input, @standing)
}

// The same, going by all but these jobs.
pub fn Study.floor_without(self, jobs: [Size], input: Amount) -> Shortfall {
  evidence.too_small_for(input, @standing.filter(seen => not jobs.has(seen.job)))
}

// Returns how many runaways count against this input, but stops counting at `limit`.
pub fn Study.count_runaways(self, input: Amount, largest: Amount, limit: Size) -> Size {
  proved require limit >= 3
  claim every observations: List<Observation> {
    if @is_of(observations) {
      (result >= 3) == has_three_runaways(input, largest, observations)
    }
  }

  claim every observations: List<Observation> {
    if @is_of(observations) and result == 0 {
      every seen in observations { not counts(seen, input, largest, observations) }
    }
  }

  unfitted = @unfitted(input, largest)
  runaways = evidence.runaways(input, largest, unfitted, limit)
  prove if runaways.size >= 3 {
    runaways[0].job != runaways[1].job
      and runaways[0].job != runaways[2].job
      and runaways[1].job != runaways[2].job
      and unfitted.has(runaways[0])
      and unfitted.has(runaways[1])
      and unfitted.has(runaways[2])
  }

  runaways.size
}

// Returns the most that any runaway that counts against this input was seen to exceed.
pub fn Study.worst_runaway(self, input: Amount, largest: Amount) -> Amount {
  exceeded = evidence.too_small_for(input, @unfitted(input, largest))
  if exceeded < largest { panic("a runaway counts") }
  exceeded
}

// Returns the runs with no larger an input than this one, and a larger input than any that has
// fitted. The runaways among them are the ones that count.
fn Study.unfitted(self, input: Amount, largest: Amount) -> [Observation] {
  claim every observations: List<Observation> {
    if @is_of(observations) {
      (every seen in result {
        observations.has(seen) and not has_fitted(seen.input, largest, observations)
      })
        and every seen in observations {
          result.has(seen) or seen.input > input or has_fitted(seen.input, largest, observations)
        }
    }
  }

  if @any_fitted(input, largest) { return [] }
  fitted = evidence.largest_fitted(largest, @standing)
  no_larger = @all_by_input[..@all_by_input.partition_point(seen => seen.input <= input)]
  no_larger[no_larger.partition_point(seen => seen.input <= fitted)..]
}
