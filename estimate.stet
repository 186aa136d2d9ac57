// Estimates the least that a job could need. A job that's refused never runs to show that the
// estimate was wrong, so it has to hold on more than one reading of the runs.

import ./amount { Amount }
import ./evidence { Observation }
import ./line { Line }
import ./trend { Trend }

must only panic explicitly

// As with runaways, one or two runs may just be odd.
const odd_runs = 2

// With fewer runs than this left, leaving out more would put any slope in doubt.
const fewest_kept = 6

pub type Estimate { readings: List<Reading> } where readings.size > 0

// A line through some of the runs, and the error of the most frugal of them.
data Reading { line: Line, lowest_error: F64 }

fn Reading.new(trend: Trend, finished: [Observation]) -> Reading {
  require finished.size > 0

  lowest_error = finished.map(seen => trend.error(seen)).min() else panic("there are runs")
  Reading { line: Line(trend, finished), lowest_error }
}

// `whole` is the fit of every run, including those that were cut short.
pub fn Estimate.new(whole: Trend, finished: [Observation]) -> Estimate {
  require finished.size > 0

  // Odd runs can also make a straight line pass for a square, so that shape is chosen again.
  usual = without_strongest(trend.sample_of(finished))
  of_usual = if whole.shape is :square { trend.fit(usual) } else { whole.refit(usual) }
  Estimate { readings: [Reading(whole, finished), Reading(of_usual, usual)] }
}

// Leaves out the runs that pull hardest on the slope. A run whose input is apart from the rest has
// the slope to itself, and leaves no error to show it.
fn without_strongest(take runs: List<Observation>) -> List<Observation> {
  require runs.size > 0
  claim result.size > 0

  for _ in 0..odd_runs {
    if runs.size <= fewest_kept { break }
    input = median(runs.map(seen => F64(seen.input)))
    need = median(runs.map(trend.height))
    strongest = runs.find_max_by(
      seen => ((F64(seen.input) - input) * (trend.height(seen) - need)).abs()
    ) else panic("there are runs")
    _ = runs.remove(strongest)
  }

  runs
}

fn median(values: [F64]) -> F64 {
  require values.size > 0

  values.sorted_by(value => value)[values.size / 2]
}

// Returns what the most frugal run would have needed for this input, on the most hopeful reading.
pub fn Estimate.least_need(self, input: Amount) -> F64 {
  needs = @readings.map(reading => reading.line.hopeful_need(input, reading.lowest_error))
  (needs.min() else panic("there is a reading")).round()
}
