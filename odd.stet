// Finds the one or two runs, if there are any, that alone make a fit steeper than proportional.
//
// A run whose input is apart from the rest has the slope to itself, and leaves no error to show it.
// So this fits the line again without each likely pair, and sees how much steepness is lost.

import ./amount { Amount }
import ./evidence { Observation }
import ./line { Line }
import ./sampling { median, sample_of }
import ./trend { Trend }

must only panic explicitly

// As with runaways, one or two runs may just be odd.
pub const odd_runs = 2

// A reading of some of the runs keeps this many, since fewer would put any slope in doubt.
pub const fewest_kept = 6

// Any two runs move a fit a little. Odd ones account for more than this share of its steepness.
const least_share = 0.25

// A square may only outgrow proportion at many times the inputs that were seen.
const far_beyond = 1000

// `line` is fitted to the `usual` runs alone.
pub data Split { usual: List<Observation>, odd: List<Observation>, line: Line } where usual.size > 0

// `whole` is the line through all of the runs, and `finished` are those of them that finished.
pub fn split(whole: Line, runs: [Observation], finished: [Observation]) -> Split? {
  spare = try Size.of(finished.size - fewest_kept)
  gauge = Gauge(finished)
  steepness = gauge.steepness(whole, runs)
  if steepness.total() == 0.0 { return none }
  pairs = gauge.likely_pairs(runs, spare)

  // Most steep fits stand without all of the suspects at once, which is quicker to show.
  suspects = Set.of(pairs.flat_map(pair => pair)).keys()
  if suspects.size <= spare {
    if not gauge.blames(try set_aside(suspects, runs, whole.trend), steepness) { return none }
  }

  var gentlest: Split? = none, least_left = F64.infinity()
  for pair in pairs {
    tried = set_aside(pair, runs, whole.trend) else continue
    left = gauge.steepness(tried.line, tried.usual).total()
    if left < least_left and gauge.blames(tried, steepness) {
      (gentlest, least_left) = (tried, left)
    }
  }

  gentlest
}

// Returns none if the other runs lead one to expect the suspects, which then aren't odd.
fn set_aside(suspects: [Int], runs: [Observation], whole: Trend) -> Split? {
  var usual = List<Observation>(), odd = List<Observation>()
  for at, seen in runs {
    if suspects.has(at) { odd.push(seen) } else { usual.push(seen) }
  }

  finished = usual.filter(seen => seen.has_finished())
  if finished.is_empty() { panic("six finished runs are kept") }
  same_shape = Line(whole.refit(usual), finished)
  if odd.all(seen => same_shape.bears_out(seen)) { return none }

  // Odd runs can also make a straight line pass for a curve, so the shape is chosen again.
  line = Line(trend.fit(usual, left_out: odd.count(seen => seen.has_finished())), finished)
  Split { usual, odd, line }
}

// The inputs of the finished runs, at which lines are compared, and their middle need.
data Gauge { smallest: Amount, middle: Amount, largest: Amount, middle_need: F64 }

fn Gauge.new(finished: [Observation]) -> Gauge {
  inputs = finished.map(seen => seen.input)
  sample = sample_of(finished)
  Gauge {
    smallest: inputs.min() else panic("some runs finished"),
    // Nothing is in proportion to an input of 0.
    middle: max(median(sample.map(seen => seen.input)), 1),
    largest: inputs.max() else panic("some runs finished"),
    middle_need: median(sample.map(trend.height)),
  }
}

// The finished runs at each end say how far a line is trusted. Any run can pull on its slope, and
// one that's high can bend it into a square without being out of proportion itself.
type Suspect = smallest_input | largest_input | strongest_pull | highest_need

// Returns the positions of each likely pair: two suspects of one sort, or the likeliest of two
// sorts. A pair with more finished runs than there are to `spare` is tried one run at a time.
fn Gauge.likely_pairs(self, runs: [Observation], spare: Size) -> List<List<Int>> {
  suspects = Suspect.all.map(suspect => @likeliest(suspect, runs, spare > 0))
  var pairs = List<List<Int>>()
  for sort, found in suspects {
    mixed = suspects[..sort].map(others => found.first_items(1) + others.first_items(1))
    for pair in [found] + mixed {
      distinct = Set.of(pair).keys().sorted()
      finished =
        distinct.count(at => (runs.get(at) else panic("it was found there")).has_finished())
      if finished <= spare {
        pairs.push_unique(distinct)
      } else {
        for at in distinct { pairs.push_unique([at]) }
      }
    }
  }

  pairs.filter(pair => not pair.is_empty())
}

// Returns the positions of the two likeliest suspects of this sort, the likelier first.
fn Gauge.likeliest(self, suspect: Suspect, runs: [Observation], can_spare: Bool) -> List<Int> {
  var found = List<Int>()
  for _ in 0..odd_runs {
    var likeliest: Int? = none, most: (Int, F64) = (Int.min_value(), 0.0)
    for at, seen in runs {
      if seen.has_finished() and not can_spare { continue }
      suspicion = @suspicion(suspect, seen) else continue
      if suspicion > most and not found.has(at) { (likeliest, most) = (at, suspicion) }
    }

    if likeliest is some(at) { found.push(at) }
  }

  found
}

// Returns none if the run can't be this suspect. Its pull toward a steep slope breaks a tie.
fn Gauge.suspicion(self, suspect: Suspect, seen: Observation) -> (Int, F64)? {
  above = trend.height(seen) - @middle_need * @times_middle(seen.input)
  pull = F64(seen.input - @middle) * above
  match suspect {
    :smallest_input if seen.has_finished() => (-seen.input, pull)
    :largest_input if seen.has_finished() => (seen.input, pull)
    :strongest_pull if seen.has_finished() => (0, pull)
    // A limit can only pull a line up. At a small input, that bends it into a square.
    :strongest_pull if above > 0.0 => (0, pull.abs())
    :highest_need => (seen.need.too_small(), pull)
    else => none
  }
}

fn Gauge.times_middle(self, input: Amount) -> F64 { F64(input) / F64(@middle) }

// How much further than in proportion a line goes from the middle input, in each direction.
data Steepness { down_to_smallest: F64, up_to_largest: F64, up_far_beyond: F64 }

fn Steepness.total(self) -> F64 { @down_to_smallest + @up_to_largest + @up_far_beyond }

fn Gauge.steepness(self, line: Line, runs: [Observation]) -> Steepness {
  need = line.trend.at(@middle)
  far = @largest.saturating_mul(far_beyond)

  // Even where the trend isn't trusted, it can hide a stopped run's error by rising to meet it.
  var top = @scaled_back(line.range(@largest).1, @largest)
  for seen in runs {
    if seen.has_finished() or seen.input <= @middle { continue }
    reached = min(line.trend.at(seen.input), trend.height(seen))
    top = max(top, @scaled_back(reached, seen.input))
  }

  Steepness {
    down_to_smallest: excess(need * @times_middle(@smallest), line.range(@smallest).0),
    up_to_largest: excess(top, need),
    up_far_beyond: excess(@scaled_back(line.range(far).1, far), need),
  }
}

// Needs are whole numbers, so less than a half is only rounding.
fn excess(need: F64, other: F64) -> F64 { max((need - other).round(), 0.0) }

// Returns what a need at a larger input would be in proportion at the middle one.
fn Gauge.scaled_back(self, need: F64, input: Amount) -> F64 {
  need / max(@times_middle(input), 1.0)
}

// Returns whether enough of the steepness goes with the odd runs, adding up the share of each part.
// A part that grows counts against the rest, and one that's within the noise counts for little.
fn Gauge.blames(self, tried: Split, before: Steepness) -> Bool {
  if tried.odd.all(seen => tried.line.bears_out(seen)) { return false }
  after = @steepness(tried.line, tried.usual)
  noise = tried.line.trend.scale * tried.line.trend.width(@middle)
  lost = share_lost(before.down_to_smallest, after.down_to_smallest, noise)
    + share_lost(before.up_to_largest, after.up_to_largest, noise)
    + share_lost(before.up_far_beyond, after.up_far_beyond, noise)
  lost > least_share
}

fn share_lost(before: F64, after: F64, noise: F64) -> F64 {
  (before - after) / max(max(before, after), noise)
}
