// The errors that a fit leaves over, as a distribution. It assumes no shape, so a kind of job that
// is usually small and sometimes huge shows up as just that.

must only panic explicitly

// If `is_exact` is false, the run was cut short and its true error is more than `error`.
pub data Residual { error: F64, is_exact: Bool }

// `risk` is the chance that the next job's error is more than `error`.
data Step { error: F64, risk: F64 }

pub type Residuals { steps: List<Step> } where steps.size > 0

// This is the Kaplan-Meier estimate, in which a run that was cut short hands its share of the
// chance to the errors above it. The next job is counted as one more run that's above them all,
// since after n runs there's a chance of 1 in n + 1 that it sets a record.
pub fn Residuals.new(residuals: [Residual]) -> Residuals {
  require residuals.size > 0

  var steps = List<Step>(), risk = 1.0
  for at, residual in residuals.sorted_by(each => (each.error, not each.is_exact)) {
    above = F64(residuals.size - at)
    if residual.is_exact { risk *= above / (above + 1.0) }
    steps.push(Step { error: residual.error, risk })
  }

  Residuals { steps }
}

pub fn Residuals.highest(self) -> F64 { @steps[@steps.size - 1].error }

// Returns the chance that the next error is more than this one. It's never 0, and it stops falling
// at the highest error, since the runs say nothing of what lies beyond.
pub fn Residuals.risk_above(self, error: F64) -> F64 {
  covered = @steps.partition_point(step => step.error <= error)
  if covered == 0 { 1.0 } else { @steps[covered - 1].risk }
}
