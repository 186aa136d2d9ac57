// Says how likely a job is to need more than a given size, from a trend and its leftover errors.

import ./amount { Amount }
import ./estimate { Estimate }
import ./evidence { Observation }
import ./line { Line }
import ./odd { Split }
import ./residuals { Residual, Residuals, errors_of }
import ./trend

must only panic explicitly

pub type Model {
  pub readonly line: Line,
  // If one or two odd jobs alone make `line` steep, it's held within this line through the others.
  usual: Line?,
  pub readonly odd_jobs: List<Size>,
  residuals: Residuals,
  estimate: Estimate?,
}

pub fn Model.new(observations: [Observation]) -> Model {
  require observations.size > 0
  claim if observations.all(seen => seen.need is :more_than(_)) { result.has_only_limits() }

  fitted = trend.fit(observations)
  finished = observations.filter(seen => seen.has_finished())
  line = if finished.is_empty() {
    Line.of_limits(fitted, observations)
  } else {
    Line(fitted, finished)
  }

  split = odd.split(line, observations, finished)
  errors = if split is some(found) {
    held_errors(line, found)
  } else {
    errors_of(observations, seen => line.trend.error(seen))
  }

  Model {
    line,
    usual: split?.line,
    odd_jobs: if split is some(found) { found.odd.map(seen => seen.job) } else { [] },
    residuals: Residuals(errors),
    estimate: if finished.is_empty() { none } else { Estimate(fitted, finished) },
  }
}

// An odd run counts toward risks by as much as the line is held back from it.
fn held_errors(line: Line, split: Split) -> List<Residual> {
  usual = split.line
  errors_of(split.usual, seen => usual.trend.error(seen)) + errors_of(split.odd, seen => {
    (trend.height(seen) - line.held_at(seen.input, usual)) / usual.trend.width(seen.input)
  })
}

pub spec fn Model.has_only_limits(self) -> Bool { @estimate is none }

// Returns the chance that a job with this input needs more than `size`. It's never 0, and it never
// rises with the size.
pub fn Model.risk(self, input: Amount, size: Int) -> F64 {
  (low, high) = @range(input)
  width = (@usual else @line).trend.width(input)
  if low == high { return @residuals.risk_around(low, width, size) }
  [low, (low + high) / 2.0, high].sum(center => @residuals.risk_around(center, width, size)) / 3.0
}

fn Model.range(self, input: Amount) -> (F64, F64) {
  if @usual is some(usual) { @line.held_range(input, usual) } else { @line.range(input) }
}

// Returns none if no run has finished, since limits alone are no ground for an estimate.
pub fn Model.least_need(self, input: Amount) -> F64? {
  claim if @has_only_limits() { result is none }

  (try @estimate).least_need(input)
}
