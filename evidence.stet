// What runs show for certain about the need for one resource, before any statistics.

import ./amount { Amount }

must only panic explicitly

// A run that finished shows exactly what its job needed. One that was cut short gives a bound.
pub type Need = exactly(Amount) | more_than(Shortfall)

// An amount that's known to be too small, or -1 if even nothing might do.
pub type Shortfall = Int where it >= -1

// A job's runs share a `job` number, which is the position of its first run in the history.
pub data Observation { input: Amount, need: Need, job: Size }

// Returns the largest amount that wouldn't have been enough.
pub fn Need.too_small(self) -> Shortfall {
  claim if self is :exactly(peak) { result < peak <= result + 1 }
  claim if self is :more_than(limit) { result == limit }

  match self {
    :exactly(peak) => peak - 1
    :more_than(limit) => limit
  }
}

pub fn Observation.has_finished(self) -> Bool { @need is :exactly(_) }

// An observation stands until a job with at least as large an input finishes within an amount that
// was too small for it.
pub spec fn stands(seen: Observation, observations: [Observation]) -> Bool {
  every other in observations {
    if other.need is :exactly(peak) and other.input >= seen.input { peak > seen.need.too_small() }
  }
}

// Returns the observations that stand. A fit can dismiss a lone run as an outlier, but if that run
// is all that's known about inputs of its size, advice mustn't fall below it.
pub fn standing(observations: [Observation]) -> List<Observation> {
  claim every seen in observations {
    if stands(seen, observations) { result.has(seen) }
  }

  claim every seen in result { observations.has(seen) and stands(seen, observations) }

  // A finished run is only left out for one that took on as large an input with less.
  claim every seen in observations {
    if seen.need is :exactly(peak) { has_fitted(seen.input, peak, result) }
  }

  // In this order, whatever could overturn an observation comes before it.
  ordered = observations.sorted_by(seen => (-seen.input, Int(seen.need.too_small())))
  var kept = List<Observation>(), most_frugal: Observation? = none
  for at, seen in ordered {
    invariant every other in ordered[..at] {
      if other.need is :exactly(_) {
        most_frugal is some(frugal) and frugal.need.too_small() <= other.need.too_small()
      }
    }

    invariant if most_frugal is some(frugal) {
      ordered[..at].has(frugal) and kept.has(frugal) and frugal.need is :exactly(_)
    }

    invariant every other in ordered[..at] {
      if other.need is :exactly(peak) { has_fitted(other.input, peak, kept) }
    }

    invariant every other in ordered[..at] {
      if stands(other, ordered) { kept.has(other) }
    }

    if most_frugal is some(frugal) and frugal.need.too_small() < seen.need.too_small() { continue }
    kept.push(seen)
    if seen.has_finished() { most_frugal = seen }
  }

  kept
}

// Returns the largest amount that was too small for a job with this input or a smaller one.
pub fn too_small_for(input: Amount, observations: [Observation]) -> Shortfall {
  claim every seen in observations {
    if seen.input <= input { seen.need.too_small() <= result }
  }

  claim result == -1
    or any seen in observations { seen.input <= input and seen.need.too_small() == result }

  var largest: Shortfall = -1
  for seen in observations {
    if seen.input <= input { largest = max(largest, seen.need.too_small()) }
  }

  largest
}

// A job with at least this input finished within this size.
pub spec fn has_fitted(input: Int, size: Int, observations: [Observation]) -> Bool {
  any seen in observations {
    seen.input >= input and seen.need is :exactly(peak) and peak <= size
  }
}

pub fn any_fitted(input: Amount, size: Amount, observations: [Observation]) -> Bool {
  claim result == has_fitted(input, size, observations)

  observations.any(seen => seen.input >= input and seen.need is :exactly(peak) and peak <= size)
}

// Returns the largest input that has finished within this size, or -1 if none has.
pub fn largest_fitted(size: Amount, observations: [Observation]) -> Int {
  claim every input: Amount { has_fitted(input, size, observations) == (input <= result) }

  var largest = -1
  for seen in observations {
    if seen.need is :exactly(peak) and peak <= size { largest = max(largest, seen.input) }
  }

  largest
}

// A runaway is a job that needed more than the largest size. This run shows one, with no larger an
// input than `input`.
spec fn is_runaway(seen: Observation, input: Int, largest: Int) -> Bool {
  seen.input <= input and seen.need.too_small() >= largest
}

// A runaway counts against this input until a job with as large an input as its own has fitted.
pub spec fn counts(
  seen: Observation,
  input: Int,
  largest: Int,
  observations: [Observation],
) -> Bool {
  is_runaway(seen, input, largest) and not has_fitted(seen.input, largest, observations)
}

// Three different runaways count against this input.
pub spec fn has_three_runaways(input: Int, largest: Int, observations: [Observation]) -> Bool {
  any a in observations {
    any b in observations {
      any c in observations {
        a.job != b.job
          and a.job != c.job
          and b.job != c.job
          and counts(a, input, largest, observations)
          and counts(b, input, largest, observations)
          and counts(c, input, largest, observations)
      }
    }
  }
}

pub proof fn only_a_fit_ends_a_refusal(
  input: Amount,
  largest: Amount,
  observations: [Observation],
  added: Observation,
) {
  require has_three_runaways(input, largest, observations)
  claim has_three_runaways(input, largest, observations + [added])
    or (added.need is :exactly(peak) and peak <= largest)
}

// Returns how many jobs made these runs.
pub fn count_jobs(observations: [Observation]) -> Size {
  var count: Size = 0
  for at, seen in observations {
    if seen.job == at { count += 1 }
  }

  count
}

// Returns a run of each of the first `limit` runaways that have no larger an input.
pub fn runaways(
  input: Amount,
  largest: Amount,
  observations: [Observation],
  limit: Size,
) -> List<Observation> {
  claim every seen in result { observations.has(seen) and is_runaway(seen, input, largest) }
  claim every i in 0..result.size {
    every j in 0..i { result[i].job != result[j].job }
  }

  claim result.size >= limit or every seen in observations {
    if is_runaway(seen, input, largest) {
      any found in result { found.job == seen.job }
    }
  }

  var found = List<Observation>()
  for seen in observations {
    if found.size >= limit { break }
    if seen.input <= input
        and seen.need.too_small() >= largest
        and found.all(other => other.job != seen.job) {
      found.push(seen)
    }
  }

  found
}
