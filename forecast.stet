// Says how likely a job is to need more than a given size, from a trend and its leftover errors.

import ./amount { Amount }
import ./estimate { Estimate }
import ./evidence { Observation }
import ./line { Line }
import ./residuals { Residual, Residuals }
import ./trend

must only panic explicitly

// A job that beats the record tends to beat it by at least this share.
const least_overshoot = 0.1

pub type Model { line: Line, residuals: Residuals, finished_runs: Size, estimate: Estimate? }

pub fn Model.new(observations: [Observation]) -> Model {
  require observations.size > 0
  claim if observations.all(seen => seen.need is :more_than(_)) { result.has_only_limits() }

  fitted = trend.fit(observations)
  finished = observations.filter(seen => seen.need is :exactly(_))
  Model {
    line: if finished.is_empty() {
      Line.of_limits(fitted, observations)
    } else {
      Line(fitted, finished)
    },
    residuals: Residuals(observations.map(seen => Residual {
      error: fitted.error(seen),
      is_exact: seen.need is :exactly(_),
    })),
    finished_runs: finished.size,
    estimate: if finished.is_empty() { none } else { Estimate(fitted, finished) },
  }
}

pub spec fn Model.has_only_limits(self) -> Bool { @estimate is none }

// Returns the chance that a job with this input needs more than `size`. It's never 0, and it never
// rises with the size.
pub fn Model.risk(self, input: Amount, size: Int) -> F64 {
  (low, high) = @line.range(input)
  width = @line.trend.width(input)
  if low == high { return @risk_around(low, width, size) }
  [low, (low + high) / 2.0, high].sum(center => @risk_around(center, width, size)) / 3.0
}

fn Model.risk_around(self, center: F64, width: F64, size: Int) -> F64 {
  // Needs are whole numbers, so a forecast fits a size if it rounds to that size or less.
  limit = F64(size) + 0.5
  risk = @residuals.risk_above((limit - center) / width)
  record = center + @residuals.highest() * width
  if limit <= record { return risk }

  // Beyond the record, the tail is a Pareto distribution with exponent 2, for which the cheapest
  // ladder doubles. The fewer runs have finished, the further the record is likely to be beaten.
  overshoot = max(record, 1.0) * max(least_overshoot, 1.0 / (F64(@finished_runs) + 1.0))
  risk / (1.0 + (limit - record) / overshoot).powi(2)
}

// Returns none if no run has finished, since limits alone are no ground for an estimate.
pub fn Model.least_need(self, input: Amount) -> F64? {
  claim if @has_only_limits() { result is none }

  (try @estimate).least_need(input)
}
