// Fits need against input size, as a line that never falls. The line is straight in the input, or
// in its square or square root if the runs clearly favor that.
//
// The fit is by maximum likelihood, with errors from Student's t distribution with two degrees of
// freedom. Its heavy tails keep a few runaway jobs from tilting the line. A run that was cut short
// counts for the chance of needing more than its limit, and not as a point on the line.

import ./amount { Amount }
import ./evidence { Observation }
import ./sampling { runs_to_compare_on, sample_of }
import ./shape { Shape }

must only panic explicitly

// How many times wider errors may be at the largest input than at an input of 0. Real jobs range
// from a fixed noise to one that's in proportion to their size, so the data chooses.
const widenings: [F64; 5] = [4.0, 16.0, 64.0, 256.0, 1024.0]

// How much better the log likelihood must be to believe that errors widen at all.
const evidence_for_widening = 2.0

// The same for a curve. With fewer finished runs than this, one could fit well by luck.
const evidence_for_curve = 4.0
const least_runs_for_curve = 10

// A run that's more than this many times the scale from a line is an outlier.
const errors_to_be_outlier = 10.0

// Amounts are whole numbers, so even a perfect line has this much noise.
const least_scale = 0.25

// A fit usually settles in about ten rounds. One that hasn't settled is still usable, since its
// errors are measured afterward.
const max_rounds = 100

// A round that gains about this little in log likelihood is the last.
const negligible_gain = 0.01

pub type Trend {
  pub readonly shape: Shape,
  // An input at the low end of those seen, and the line's height there.
  origin: Amount,
  base: F64 = 0.0,
  pub readonly rate: F64 = 0.0,
  pub readonly widening_rate: F64,
  pub readonly scale: F64 = least_scale,
}

pub fn Trend.at(self, input: Amount) -> F64 { @base + @rate * @x(input) }

fn Trend.x(self, input: Amount) -> F64 { @shape.growth(@origin, input) }

// Returns how many times wider errors are at this input than at an input of 0.
pub fn Trend.width(self, input: Amount) -> F64 { 1.0 + @widening_rate * @shape.growth(0, input) }

// Returns how far an observation is above the line, as it would be at an input of 0.
pub fn Trend.error(self, seen: Observation) -> F64 {
  (height(seen) - @at(seen.input)) / @width(seen.input)
}

// Returns the standard error of the rate, given the inputs of the runs that finished.
pub fn Trend.rate_error(self, inputs: [Amount]) -> F64 {
  var squares = LeastSquares {}
  for input in inputs { squares.add(@x(input), 0.0, 1.0 / @width(input).powi(2)) }

  @scale / squares.xx.sqrt()
}

// A limit lies between the last amount that was too small and the first that might have done.
pub fn height(seen: Observation) -> F64 {
  match seen.need {
    :exactly(peak) => F64(peak)
    :more_than(limit) => F64(limit) + 0.5
  }
}

// Finished runs that were `left_out` still count toward the number that a curve needs.
pub fn fit(observations: [Observation], left_out: Size = 0) -> Trend {
  require observations.size > 0

  if observations.size <= runs_to_compare_on { return best_trend(observations, left_out) }

  best_trend(sample_of(observations), left_out).refit(observations)
}

// Fits a trend with the same shape and widening to these observations.
pub fn Trend.refit(self, observations: [Observation]) -> Trend {
  fit_line(observations, @shape, @origin, @widening_rate)
}

// The same, with errors that don't widen.
pub fn Trend.refit_evenly(self, observations: [Observation]) -> Trend {
  fit_line(observations, @shape, @origin, 0.0)
}

// Fits a straight line, with errors that don't widen.
pub fn fit_straight(observations: [Observation]) -> Trend {
  origin = observations.map(seen => seen.input).min() else panic("there are observations")
  fit_line(observations, :straight, origin, 0.0)
}

fn best_trend(observations: [Observation], left_out: Size) -> Trend {
  require observations.size > 0

  inputs = observations.map(seen => seen.input)
  origin = inputs.min() else panic("there are observations")
  largest = inputs.max() else panic("there are observations")
  finished_runs = observations.count(seen => seen.has_finished())
  if origin == largest or finished_runs == 0 {
    return fit_line(observations, :straight, origin, 0.0)
  }

  var best = fit_shape(observations, :straight, origin, largest)
  if finished_runs + left_out < least_runs_for_curve { return best.trend }

  best.score += evidence_for_curve
  for shape in [Shape.square, Shape.square_root] {
    curve = fit_shape(observations, shape, origin, largest)
    if curve.score > best.score { best = curve }
  }

  best.trend
}

// `score` is the log likelihood, less the evidence that the trend's widening had to show.
data Scored { trend: Trend, score: F64 }

fn fit_shape(observations: [Observation], shape: Shape, origin: Amount, largest: Amount) -> Scored {
  even = fit_line(observations, shape, origin, 0.0)
  var best = Scored { trend: even, score: even.log_likelihood(observations) }
  for widening in widenings {
    trend = fit_line(observations, shape, origin, (widening - 1.0) / shape.growth(0, largest))
    score = trend.log_likelihood(observations) - evidence_for_widening
    if score > best.score and not trend.inflates_outliers(observations, largest) {
      best = Scored { trend, score }
    }
  }

  best
}

// When most small jobs have the same peak, the scale shrinks to nothing, and errors have to widen a
// great deal to cover the large jobs. The likelihood hardly minds the other small jobs, but their
// errors would be widened too. This returns whether over one run in a hundred is an outlier whose
// error, at the largest input, would be more than twice as large a share of the need.
fn Trend.inflates_outliers(self, observations: [Observation], largest: Amount) -> Bool {
  inflated = observations.count(seen => {
    @error(seen).abs() > errors_to_be_outlier * @scale
      and @width(largest) * @at(seen.input) > 2.0 * @width(seen.input) * @at(largest)
  })

  inflated > observations.size / 100
}

fn fit_line(
  observations: [Observation],
  shape: Shape,
  origin: Amount,
  widening_rate: F64,
) -> Trend {
  var trend = Trend { shape, origin, widening_rate }, squares = LeastSquares {}
  for seen in observations {
    squares.add(trend.x(seen.input), height(seen), 1.0 / trend.width(seen.input).powi(2))
  }

  (trend.base, trend.rate) = squares.line()
  variance = observations.sum(seen => trend.error(seen).powi(2)) / F64(observations.size)
  trend.scale = max(variance.sqrt(), least_scale)

  // With only limits to go by, a higher line is always likelier, so this one stays through them.
  if observations.all(seen => not seen.has_finished()) { return trend }
  for _ in 0..max_rounds {
    if trend.improve(observations) < negligible_gain { break }
  }

  trend
}

// Does one round of reweighted least squares, and returns roughly what that gained.
fn Trend.improve(edit self, observations: [Observation]) -> F64 {
  // The scale is right when what pulls it wider balances what pulls it narrower.
  var squares = LeastSquares {}, wider = 0.0, narrower = 0.0
  for seen in observations {
    width = @width(seen.input)
    z = @error(seen) / @scale
    var weight = 3.0 / (2.0 + z * z), target = z
    if seen.has_finished() {
      wider += weight * z * z
      narrower += 1.0
    } else {
      // A limit always pulls the line up, and hardly at all once the line is well above it. The
      // likelihood curves gently enough that a step of 0.8 can't overshoot.
      pull = density(z) / survival(z)
      target = max(z, 0.8)
      weight = pull / target
      if z > 0.0 { wider += pull * z } else { narrower -= pull * z }
    }

    y = @at(seen.input) + target * @scale * width
    squares.add(@x(seen.input), y, weight / (width * width))
  }

  (base, rate) = squares.line()
  scale = max(@scale * (wider / narrower).sqrt(), least_scale)
  line_gain = squares.size_of(base - @base, rate - @rate) / @scale.powi(2)
  scale_gain = narrower * (scale / @scale).ln().powi(2)
  self = Trend { ..self, base, rate, scale }
  line_gain + scale_gain
}

pub fn Trend.log_likelihood(self, observations: [Observation]) -> F64 {
  observations.sum(seen => {
    z = @error(seen) / @scale
    match seen.need {
      :exactly(_) => (density(z) / (@scale * @width(seen.input))).ln()
      :more_than(_) => survival(z).ln()
    }
  })
}

fn density(z: F64) -> F64 { 1.0 / (2.0 + z * z).sqrt().powi(3) }

// Returns the chance of an error above z. Each form avoids subtracting nearly equal numbers.
fn survival(z: F64) -> F64 {
  root = (2.0 + z * z).sqrt()
  if z > 0.0 { 1.0 / (root * (root + z)) } else { (root - z) / (2.0 * root) }
}

// The running sums of a weighted fit. `xx` and `xy` are taken about the means.
data LeastSquares {
  weight: F64 = 0.0,
  mean_x: F64 = 0.0,
  mean_y: F64 = 0.0,
  xx: F64 = 0.0,
  xy: F64 = 0.0,
}

fn LeastSquares.add(edit self, x: F64, y: F64, weight: F64) {
  share = weight / (@weight + weight)
  dx = x - @mean_x
  dy = y - @mean_y
  @xx += @weight * share * dx * dx
  @xy += @weight * share * dx * dy
  @mean_x += share * dx
  @mean_y += share * dy
  @weight += weight
}

// Returns the base and rate of the best line that doesn't fall. A falling line is nearly always
// noise, and would starve the largest jobs.
fn LeastSquares.line(self) -> (F64, F64) {
  rate = if @xy > 0.0 and @xx > 0.0 { @xy / @xx } else { 0.0 }
  (@mean_y - rate * @mean_x, rate)
}

// Returns the weighted sum of the squares of a line's heights at the points that were added.
fn LeastSquares.size_of(self, base: F64, rate: F64) -> F64 {
  @weight * (base + rate * @mean_x).powi(2) + @xx * rate * rate
}
