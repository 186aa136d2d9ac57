// Estimates the least that a job could need. A job that's refused never runs to show that the
// estimate was wrong, so it has to hold on more than one reading of the runs.

import ./amount { Amount }
import ./evidence { Observation }
import ./line { Line }
import ./odd { fewest_kept, odd_runs }
import ./sampling { median, sample_of }
import ./trend { Trend }

must only panic explicitly

// A few runs often look level by luck, so their rate must be lower by this many standard errors.
const errors_to_be_slower = 6.0

pub type Estimate { readings: List<Reading> } where readings.size > 0

// A line through some of the runs, and the error of the most frugal of them.
data Reading { line: Line, lowest_error: F64 }

fn Reading.new(trend: Trend, finished: [Observation]) -> Reading {
  require finished.size > 0

  lowest_error = finished.map(seen => trend.error(seen)).min() else panic("there are runs")
  Reading { line: Line(trend, finished), lowest_error }
}

// `whole` is the fit of every run, including those that were cut short.
pub fn Estimate.new(whole: Trend, finished: [Observation]) -> Estimate {
  require finished.size > 0

  usual = usual_reading(whole, sample_of(finished))
  Estimate { readings: [Reading(whole, finished), usual] + levelled_readings(whole, finished) }
}

fn usual_reading(whole: Trend, runs: [Observation]) -> Reading {
  require runs.size > 0

  // Odd runs can also make a straight line pass for a square, so that shape is chosen again.
  usual = without_strongest(runs)
  Reading(if whole.shape is :square { trend.fit(usual) } else { whole.refit(usual) }, usual)
}

// Need may level off, as when a program fills a buffer and then streams. So this reads the half of
// the runs with the largest inputs, then half of those, and so on, if they clearly rise more
// slowly.
fn levelled_readings(whole: Trend, runs: [Observation]) -> List<Reading> {
  // `ByInput` won't do here. It puts runs with one input in order of need, so a part that began
  // among them would get just their highest peaks. This keeps them in the order that they came.
  by_input = runs.sorted_by(seen => seen.input)
  var readings = List<Reading>(), count = runs.size / 2
  while count >= fewest_kept {
    decreases count

    // Each part is sampled by itself, since a sample of all the runs can miss a short one.
    top = sample_of(by_input.last_items(count))

    // The whole fit may have taken the bend for errors that widen, which would hide it here.
    of_top = whole.refit_evenly(top)
    if of_top.rate + errors_to_be_slower * of_top.rate_error(top.map(seen => seen.input))
        < whole.rate {
      readings.push(Reading(of_top, top))
    }

    count /= 2
  }

  readings
}

// Leaves out the runs that pull hardest on the slope. A run whose input is apart from the rest has
// the slope to itself, and leaves no error to show it.
fn without_strongest(take runs: List<Observation>) -> List<Observation> {
  require runs.size > 0
  claim result.size > 0

  for _ in 0..odd_runs {
    if runs.size <= fewest_kept { break }
    input = median(runs.map(seen => F64(seen.input)))
    need = median(runs.map(trend.height))
    strongest = runs.find_max_by(
      seen => ((F64(seen.input) - input) * (trend.height(seen) - need)).abs()
    ) else panic("there are runs")
    _ = runs.remove(strongest)
  }

  runs
}

// Returns what the most frugal run would have needed for this input, on the most hopeful reading.
pub fn Estimate.least_need(self, input: Amount) -> F64 {
  needs = @readings.map(reading => reading.line.hopeful_need(input, reading.lowest_error))
  (needs.min() else panic("there is a reading")).round()
}
