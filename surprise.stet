// Judges whether some runs are too unlike a forecast for that to be luck.

import ./amount { Amount }
import ./evidence { Observation }
import ./odd { odd_runs }

must only panic explicitly

// How much better the log likelihood must be. Luck does that well about once in a thousand times.
const evidence_against = 10.0

// `risk` gives the chance that a job with some input needs more than some size.
pub fn contradict(runs: [Observation], risk: fn(Amount, Int) -> F64) -> Bool {
  chances_of_as_much = runs.map(seen => risk(seen.input, seen.need.too_small()))
  chances_of_as_little =
    runs.map(seen => if seen.need is :exactly(peak) { 1.0 - risk(seen.input, peak) } else { 1.0 })
  has_too_many_rare(chances_of_as_much) or has_too_many_rare(chances_of_as_little)
}

// If a forecast is right, then about a tenth of the runs had a chance of a tenth or less, and so
// on. One or two may just be odd, however rare they were.
fn has_too_many_rare(chances: [F64]) -> Bool {
  runs = F64(chances.size)
  for at, chance in chances.sorted_by(each => each) {
    share = F64(at + 1) / runs
    if at < odd_runs or share <= chance { continue }
    if runs * (gain(share, chance) + gain(1.0 - share, 1.0 - chance)) > evidence_against {
      return true
    }
  }

  false
}

// Returns what an outcome adds to the log likelihood of each run, if its chance is put right.
fn gain(share: F64, chance: F64) -> F64 {
  if share == 0.0 { 0.0 } else { share * (share / chance).ln() }
}
