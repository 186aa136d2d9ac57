// Keeps runs in order of input, to find those that are near a given input.

import ./amount { Amount }
import ./evidence { Observation, Shortfall }

must only panic explicitly

// Runs with the same input are in order of need.
pub type ByInput { pub readonly finished: List<Observation>, stopped: List<Observation> }

pub fn ByInput.new(observations: [Observation]) -> ByInput {
  ordered = observations.sorted_by(seen => (seen.input, Int(seen.need.too_small())))
  ByInput {
    finished: ordered.filter(seen => seen.has_finished()),
    stopped: ordered.filter(seen => not seen.has_finished()),
  }
}

// Returns the finished runs whose inputs are no further than `reach` from this one.
pub fn ByInput.finished_within(self, input: Amount, reach: Amount) -> [Observation] {
  between(@finished, input, -reach, reach)
}

// Returns the `count` finished runs that are nearest to this input, give or take one, and the
// stopped runs that are as near. If runs tie for the last places, it takes an even spread of them.
pub fn ByInput.nearest(self, input: Amount, count: Size) -> List<Observation> {
  reach = @reach(input, count)
  nearer = between(@finished, input, 1 - reach, reach - 1).size
  share = F64(count - nearer) / F64(@finished_within(input, reach).size - nearer)
  thinned(@finished, input, reach, share) + thinned(@stopped, input, reach, share)
}

// Returns the runs with this very input that needed more than `too_small`. If more than `most` of
// them finished, it takes an even spread.
pub fn ByInput.above(self, input: Amount, too_small: Shortfall, most: Size) -> List<Observation> {
  finished = needing_more(between(@finished, input, 0, 0), too_small)
  stopped = needing_more(between(@stopped, input, 0, 0), too_small)
  share = if finished.size > most { F64(most) / F64(finished.size) } else { 1.0 }
  evenly(finished, share) + evenly(stopped, share)
}

fn needing_more(same_input: [Observation], too_small: Shortfall) -> [Observation] {
  same_input[same_input.partition_point(seen => seen.need.too_small() < too_small)..]
}

// Returns how far from this input one has to go to find so many finished runs.
fn ByInput.reach(self, input: Amount, count: Size) -> Amount {
  if not (1 <= count <= @finished.size) { panic("so many runs have finished") }

  // The nearest runs are in a row, which starts from `low` to `high`.
  var low = 0, high = @finished.size - count
  while low < high {
    decreases high - low

    start = (low + high) / 2
    if input - @finished[start].input > @finished[start + count].input - input {
      low = start + 1
    } else {
      high = start
    }
  }

  max((input - @finished[low].input).abs(), (@finished[low + count - 1].input - input).abs())
}

// Returns the runs that are within reach, but only a share of those that are just that far away.
fn thinned(runs: [Observation], input: Amount, reach: Amount, share: F64) -> List<Observation> {
  lowest = evenly(between(runs, input, -reach, -reach), share)
  if reach == 0 { return lowest }
  highest = evenly(between(runs, input, reach, reach), share)
  lowest + between(runs, input, 1 - reach, reach - 1) + highest
}

// Returns the runs whose inputs are from `least` to `most` above this one.
fn between(runs: [Observation], input: Amount, least: Int, most: Int) -> [Observation] {
  rest = runs[runs.partition_point(seen => seen.input - input < least)..]
  rest[..rest.partition_point(seen => seen.input - input <= most)]
}

// Cuts the runs into equal parts, and returns the middle run of each.
fn evenly(runs: [Observation], share: F64) -> List<Observation> {
  parts = (F64(runs.size) * share).round().to_int(0, runs.size) else panic("a share is from 0 to 1")
  List.filled_by(parts, part => {
    middle = (2 * part + 1).mul_div(runs.size, 2 * parts, :floor) else panic("there are parts")
    runs.get(middle) else panic("each part is among the runs")
  })
}
