// Picks what can stand for many runs: a sample of them, or a middle value.

import random
import sorted

import ./amount { Amount }
import ./evidence { Observation }

must only panic explicitly

// Comparing shapes and widenings takes 18 fits, and this many runs are plenty to choose by.
pub const runs_to_compare_on = 2000

// A sample has up to this many of the runs with the largest inputs, and as many with the smallest.
const outer_runs = 100

// Returns enough of the observations to compare fits on. The outermost inputs say the most about
// the shape, and may be too rare to be drawn, so they're always kept.
pub fn sample_of(observations: [Observation]) -> List<Observation> {
  // The seed is fixed, so that the same runs always give the same advice.
  var rng = random.new(0)

  // Drawing all of a short list shuffles it. Callers break ties by position, so as in a long list,
  // the draw picks among equal runs, and not their age or input. Returning the list as it is would
  // change some estimates and risks.
  if observations.size <= runs_to_compare_on { return rng.sample(observations, observations.size) }

  var inputs = observations.map(seen => seen.input)
  (low, high) = (nth(edit inputs, outer_runs), nth(edit inputs, observations.size - 1 - outer_runs))
  outer = observations.filter(seen => seen.input < low or seen.input > high)
  drawn = rng.sample(observations, runs_to_compare_on - 2 * outer_runs)
  outer + drawn.filter(seen => low <= seen.input <= high)
}

fn nth(edit inputs: [Amount], rank: Size) -> Amount {
  require rank < inputs.size

  sorted.select_nth(edit inputs, rank, (a, b) => a < b)
  inputs[rank]
}

pub fn median<T: Ordered + Plain>(values: [T]) -> T {
  values.sorted_by(value => value).get(values.size / 2) else panic("there are values")
}
