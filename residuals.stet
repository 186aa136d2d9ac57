// The errors that a fit leaves over, as a distribution. It assumes no shape, so a kind of job that
// is usually small and sometimes huge shows up as just that.

import ./evidence { Observation }

must only panic explicitly

// A job that beats the record tends to beat it by at least this share.
const least_overshoot = 0.1

// If `is_exact` is false, the run was cut short and its true error is more than `error`.
pub data Residual { error: F64, is_exact: Bool }

// Returns a residual for each run, given how to measure its error.
pub fn errors_of(runs: [Observation], error: fn(Observation) -> F64) -> List<Residual> {
  runs.map(seen => Residual { error: error(seen), is_exact: seen.has_finished() })
}

// `risk` is the chance that the next job's error is more than `error`.
data Step { error: F64, risk: F64 }

pub type Residuals { steps: List<Step>, finished_runs: Size } where steps.size > 0

// This is the Kaplan-Meier estimate, in which a run that was cut short hands its share of the
// chance to the errors above it. The next job is counted as one more run that's above them all,
// since after n runs there's a chance of 1 in n + 1 that it sets a record.
pub fn Residuals.new(residuals: [Residual]) -> Residuals {
  require residuals.size > 0

  var steps = List<Step>(), risk = 1.0
  for at, residual in residuals.sorted_by(each => (each.error, not each.is_exact)) {
    above = F64(residuals.size - at)
    if residual.is_exact { risk *= above / (above + 1.0) }
    steps.push(Step { error: residual.error, risk })
  }

  Residuals { steps, finished_runs: residuals.count(each => each.is_exact) }
}

fn Residuals.highest(self) -> F64 { @steps[@steps.size - 1].error }

// Returns the chance that the next error is more than this one. It's never 0, and it stops falling
// at the highest error, since the runs say nothing of what lies beyond.
fn Residuals.risk_above(self, error: F64) -> F64 {
  covered = @steps.partition_point(step => step.error <= error)
  if covered == 0 { 1.0 } else { @steps[covered - 1].risk }
}

// Returns the chance of needing more than `size`, if need is `center` plus `width` times an error.
pub fn Residuals.risk_around(self, center: F64, width: F64, size: Int) -> F64 {
  // Needs are whole numbers, so a forecast fits a size if it rounds to that size or less.
  limit = F64(size) + 0.5
  risk = @risk_above((limit - center) / width)
  record = center + @highest() * width
  if limit <= record { return risk }

  // Beyond the record, the tail is a Pareto distribution with exponent 2, for which the cheapest
  // ladder doubles. The fewer runs have finished, the further the record is likely to be beaten.
  overshoot = max(record, 1.0) * max(least_overshoot, 1.0 / (F64(@finished_runs) + 1.0))
  risk / (1.0 + (limit - record) / overshoot).powi(2)
}
