// Keeps a model of all the runs, and gives the rare jobs at either end of the inputs a model of
// their own, if the others outvote them.
//
// A fit takes whatever most runs disagree with for outliers, and most of its errors are theirs. So
// a crowd of small jobs can set a level line, the wrong shape or narrow errors for the large ones.

import ./amount { Amount }
import ./by_input { ByInput }
import ./evidence { Observation }
import ./model { Model }
import ./odd { odd_runs }
import ./sampling { sample_of }
import ./surprise { contradict }
import ./trend

must only panic explicitly

// The smallest end has this many finished runs, which is enough to show a curve.
const fewest_in_end = 10

// How much better the log likelihood of an end's runs must be, on a trend of their own.
const evidence_for_end = 6.0

// An end comes after any wider one that includes it.
pub type Models { whole: Model, ends: List<End> }

// The model is for inputs within `reach` of the edge.
data End { edge: Edge, reach: Int, model: Model, overrules_estimate: Bool }

type Edge = smallest | largest

fn Edge.input(self) -> Amount {
  if self is :smallest { 0 } else { Int.max_value() }
}

fn Edge.distance(self, input: Amount) -> Amount { (input - @input()).abs() }

// Returns the input of the finished run that has `rank` others between it and this edge.
fn Edge.nth_input(self, runs: ByInput, rank: Int) -> Amount {
  if not (0 <= rank < runs.finished.size) { panic("so many runs have finished") }
  runs.finished[if self is :smallest { rank } else { runs.finished.size - 1 - rank }].input
}

// `by_input` has the same observations.
pub fn Models.new(observations: [Observation], by_input: ByInput) -> Models {
  require observations.size > 0
  claim if observations.all(seen => seen.need is :more_than(_)) { result.has_only_limits() }

  var models = Models { whole: Model(observations), ends: [] }
  for edge in Edge.all {
    for count in end_sizes(by_input, edge) {
      if models.new_end(by_input, edge, count) is some(end) { models.ends.push(end) }
    }
  }

  models
}

// Returns how many finished runs to try at this end, halving from at most half of them. Counting
// from the edge means that a crowd can grow without changing the ends that it isn't in.
fn end_sizes(runs: ByInput, edge: Edge) -> List<Size> {
  total = runs.finished.size
  if total < 2 * fewest_in_end or not has_long_tail(runs, edge) { return [] }
  var sizes = List<Size>(), count: Size = fewest_in_end
  while count <= total / 2 {
    decreases total - count

    sizes.insert(0, count)
    count *= 2
  }

  sizes
}

// Returns whether more than one or two runs are over twice as far out as evenly spread inputs go.
fn has_long_tail(runs: ByInput, edge: Edge) -> Bool {
  total = runs.finished.size
  middle_half = edge.nth_input(runs, total / 4) - edge.nth_input(runs, total * 3 / 4)
  tail = edge.nth_input(runs, odd_runs) - edge.nth_input(runs, total / 2)
  tail.abs() / 2 > middle_half.abs()
}

// Returns none if the `count` finished runs at this edge are served well enough already.
fn Models.new_end(self, by_input: ByInput, edge: Edge, count: Size) -> End? {
  // If some runs with the innermost input are left out, so is that input.
  innermost = edge.distance(edge.nth_input(by_input, count - 1))
  reach = min(innermost, edge.distance(edge.nth_input(by_input, count)) - 1)
  outermost = edge.nth_input(by_input, 0)
  if edge.distance(outermost) > reach { return none }

  runs = sample_of(by_input.nearest(edge.input(), count))
  if runs.is_empty() { panic("an end has ten runs") }
  wider = @at(outermost)
  gain = trend.fit(runs).log_likelihood(runs) - wider.line.trend.log_likelihood(runs)
  if gain <= evidence_for_end and not contradict(runs, (input, size) => wider.risk(input, size)) {
    return none
  }

  // A few runs are wrong more often than many, so an estimate must hold on the whole fit too,
  // unless that misses most of what they need.
  model = Model(runs)
  overrules_estimate = model.least_need(outermost) is some(own)
    and @whole.least_need(outermost) is some(other)
    and other < own / 2.0
  End { edge, reach, model, overrules_estimate }
}

pub spec fn Models.has_only_limits(self) -> Bool { @whole.has_only_limits() }

fn Models.end_at(self, input: Amount) -> read End? {
  @ends.last_where(end => end.edge.distance(input) <= end.reach)
}

// Returns the model that a job with this input goes by.
pub fn Models.at(self, input: Amount) -> read Model {
  if @end_at(input) is some(end) { end.model } else { @whole }
}

// Returns none if no run has finished.
pub fn Models.least_need(self, input: Amount) -> F64? {
  claim if @has_only_limits() { result is none }

  of_whole = try @whole.least_need(input)
  end = @end_at(input) else return of_whole
  own = try end.model.least_need(input)
  if end.overrules_estimate { own } else { min(own, of_whole) }
}
