// Says how likely a job is to need more than a given size, from a trend and its leftover errors.

import ./amount { Amount }
import ./evidence { Observation }
import ./residuals { Residual, Residuals }
import ./trend { Trend }

must only panic explicitly

// A job that beats the record tends to beat it by at least this share.
const least_overshoot = 0.1

pub type Model { trend: Trend, residuals: Residuals, finished_runs: Size, coverage: Coverage }

// The inputs over which the line is trusted, and how far off its rate could be.
data Coverage { smallest: Amount, largest: Amount, rate_doubt: F64 } where smallest <= largest

pub fn Model.new(observations: [Observation]) -> Model {
  require observations.size > 0
  claim if observations.all(seen => seen.need is :more_than(_)) { result.has_only_limits() }

  line = trend.fit(observations)
  finished = observations.filter(seen => seen.need is :exactly(_))
  Model {
    trend: line,
    residuals: Residuals(observations.map(seen => Residual {
      error: line.error(seen),
      is_exact: seen.need is :exactly(_),
    })),
    finished_runs: finished.size,
    coverage: if finished.is_empty() {
      // Limits are whatever people chose to request, so the rate through them means little.
      Coverage { ..coverage_of(observations, line), rate_doubt: F64.infinity() }
    } else {
      coverage_of(finished, line)
    },
  }
}

pub spec fn Model.has_only_limits(self) -> Bool { @residuals.has_no_lowest() }

fn coverage_of(observations: [Observation], line: Trend) -> Coverage {
  require observations.size > 0

  inputs = observations.map(seen => seen.input)
  smallest = inputs.min() else panic("there are observations")
  largest = inputs.max() else panic("there are observations")

  // Any two runs lie on a line, so they say nothing about how far it can be trusted.
  if smallest == largest or inputs.size < 3 {
    return Coverage { smallest, largest, rate_doubt: F64.infinity() }
  }

  // A line through a few runs can still fit well by luck, so its standard error isn't enough. This
  // adds a ninth of the typical need across the range for three runs, and a hundredth for ten.
  typical = (line.at(smallest) + line.at(largest)).abs() / 2.0
  luck = typical / F64(inputs.size).powi(2) / line.shape.growth(smallest, largest)
  Coverage { smallest, largest, rate_doubt: 2.0 * (line.rate_error(inputs) + luck) }
}

fn Model.slowest_rate(self) -> F64 { max(@trend.rate - @coverage.rate_doubt, 0.0) }

// Returns the lowest and highest that the line could be at this input. They differ only outside
// the inputs that were seen. There, need changes no faster than in proportion to the trend's shape,
// unless the runs clearly show that it grows faster.
fn Model.line_range(self, input: Amount) -> (F64, F64) {
  edge = input.clamp(@coverage.smallest, @coverage.largest)
  at_edge = @trend.at(edge)
  proportional = max(at_edge, 0.0) / @trend.shape.growth(0, max(edge, 1))
  slowest = @slowest_rate()
  fastest = min(@trend.rate + @coverage.rate_doubt, proportional)
  growth = @trend.shape.growth(edge, input)
  if input >= edge {
    // A curve that steepens may not go on doing so.
    steady = @trend.shape.steady_growth(edge, input)
    (at_edge + slowest * steady, at_edge + max(slowest, fastest) * growth)
  } else {
    (at_edge + fastest * growth, at_edge + min(slowest, fastest) * growth)
  }
}

// Returns the chance that a job with this input needs more than `size`. It's never 0, and it never
// rises with the size.
pub fn Model.risk(self, input: Amount, size: Int) -> F64 {
  (low, high) = @line_range(input)
  width = @trend.width(input)
  if low == high { return @risk_around(low, width, size) }
  [low, (low + high) / 2.0, high].sum(center => @risk_around(center, width, size)) / 3.0
}

fn Model.risk_around(self, center: F64, width: F64, size: Int) -> F64 {
  // Needs are whole numbers, so a forecast fits a size if it rounds to that size or less.
  limit = F64(size) + 0.5
  risk = @residuals.risk_above((limit - center) / width)
  record = center + @residuals.highest() * width
  if limit <= record { return risk }

  // Beyond the record, the tail is a Pareto distribution with exponent 2, for which the cheapest
  // ladder doubles. The fewer runs have finished, the further the record is likely to be beaten.
  overshoot = max(record, 1.0) * max(least_overshoot, 1.0 / (F64(@finished_runs) + 1.0))
  risk / (1.0 + (limit - record) / overshoot).powi(2)
}

// Returns what the most frugal run so far would have needed for this input, on the most hopeful
// line. Returns none if no run has finished, since limits alone are no ground for an estimate.
pub fn Model.least_need(self, input: Amount) -> F64? {
  claim if @has_only_limits() { result is none }

  error = try @residuals.lowest()
  edge = min(input, @coverage.largest)
  at_edge = @line_range(edge).0 + error * @trend.width(edge)

  // Past the largest input, the run's error widens only as fast as the line grows, and can't make a
  // larger job need less.
  rate = max(@slowest_rate() + error * @trend.widening_rate, 0.0)
  (at_edge + rate * @trend.shape.steady_growth(edge, input)).round()
}
