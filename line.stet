// A trend, and how far it can be trusted outside the inputs that it was fitted to.

import ./amount { Amount }
import ./evidence { Observation }
import ./trend { Trend }

must only panic explicitly

// A run that's within this many times the usual error of a line is on it.
const errors_to_be_off = 6.0

// A rise is clear if it's surely at least this share of a proportional one.
const clear_rise = 0.5

// The trend is trusted from `smallest` to `largest`, and its rate could be off by `rate_doubt`.
pub type Line { pub readonly trend: Trend, smallest: Amount, largest: Amount, rate_doubt: F64 }
  where smallest <= largest

pub fn Line.new(trend: Trend, finished: [Observation]) -> Line {
  require finished.size > 0

  inputs = finished.map(seen => seen.input)
  smallest = inputs.min() else panic("there are observations")
  largest = inputs.max() else panic("there are observations")

  // Any two runs lie on a line, so they say nothing about how far it can be trusted.
  if smallest == largest or inputs.size < 3 {
    return Line { trend, smallest, largest, rate_doubt: F64.infinity() }
  }

  // A line through a few runs can still fit well by luck, so its standard error isn't enough. This
  // adds a ninth of the typical need across the range for three runs, and a hundredth for ten.
  typical = (trend.at(smallest) + trend.at(largest)).abs() / 2.0
  luck = typical / F64(inputs.size).powi(2) / trend.shape.growth(smallest, largest)
  Line { trend, smallest, largest, rate_doubt: 2.0 * (trend.rate_error(inputs) + luck) }
}

// Limits are whatever people chose to request, so the rate through them means little.
pub fn Line.of_limits(trend: Trend, limits: [Observation]) -> Line {
  require limits.size > 0

  Line { ..Line(trend, limits), rate_doubt: F64.infinity() }
}

fn Line.slowest_rate(self) -> F64 { max(@trend.rate - @rate_doubt, 0.0) }

// Returns the rate of a line that starts from nothing, and has this need at this input.
fn Line.proportional_rate(self, input: Amount, need: F64) -> F64 {
  max(need, 0.0) / @trend.shape.growth(0, max(input, 1))
}

// Returns the lowest and highest that the line could be at this input. They differ only outside
// the inputs that were seen. There, need changes no faster than in proportion to the trend's shape,
// unless the runs clearly show that it grows faster.
pub fn Line.range(self, input: Amount) -> (F64, F64) {
  edge = input.clamp(@smallest, @largest)
  at_edge = @trend.at(edge)
  slowest = @slowest_rate()
  fastest = min(@trend.rate + @rate_doubt, @proportional_rate(edge, at_edge))
  growth = @trend.shape.growth(edge, input)
  if input >= edge {
    // A curve that steepens may not go on doing so.
    steady = @trend.shape.steady_growth(edge, input)
    (at_edge + slowest * steady, at_edge + max(slowest, fastest) * growth)
  } else {
    (at_edge + fastest * growth, at_edge + min(slowest, fastest) * growth)
  }
}

// Returns whether this line's own runs clearly show it to rise, and another run lies on it.
pub fn Line.bears_out(self, seen: Observation) -> Bool {
  rises = @slowest_rate() > clear_rise * @proportional_rate(@largest, @trend.at(@largest))
  error = @trend.error(seen)
  distance = if seen.has_finished() { error.abs() } else { error }
  rises and distance <= errors_to_be_off * @trend.scale
}

// Returns the trend's height at this input, or as near to it as another line's range allows.
pub fn Line.held_at(self, input: Amount, bounds: Line) -> F64 {
  (low, high) = bounds.range(input)
  min(max(@trend.at(input), low), high)
}

// Returns the range of this line, if it's held within another's. Outside the inputs that this one
// covers, it changes as the other does.
pub fn Line.held_range(self, input: Amount, bounds: Line) -> (F64, F64) {
  edge = input.clamp(@smallest, @largest)
  at_edge = @held_at(edge, bounds)
  (from, to) = (bounds.range(edge), bounds.range(input))
  (at_edge + (to.0 - from.0), at_edge + (to.1 - from.1))
}

// Returns what a job with this error would need at this input, if the line is at its lowest.
pub fn Line.hopeful_need(self, input: Amount, error: F64) -> F64 {
  edge = min(input, @largest)
  at_edge = @range(edge).0 + error * @trend.width(edge)

  // Past the largest input, the error widens only as fast as the line grows, and need is from level
  // to proportional. Noise among close inputs can pass for any steeper rate.
  slowest = @slowest_rate() + error * @trend.widening_rate
  rate = slowest.clamp(0.0, @proportional_rate(edge, at_edge))
  at_edge + rate * @trend.shape.steady_growth(edge, input)
}
