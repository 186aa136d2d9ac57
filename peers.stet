// Holds a job's risks to what its peers needed, which are the jobs with inputs near its own.
//
// A model pools the errors of jobs of every size. That's sharper than the peers alone, so it's
// followed as far as they allow, but the errors of one size can be quite unlike the rest.

import ./amount { Amount }
import ./by_input { ByInput }
import ./evidence { Observation, Shortfall }
import ./model { Model }
import ./residuals { Residuals, errors_of }
import ./surprise { contradict }
import ./trend

must only panic explicitly

// Fewer finished runs than this can't settle a risk, and more would only slow each advice.
const fewest_peers = 20
const most_peers = 200

// How far a risk may be from the share of close peers that needed more. With less, their luck would
// add waste where the model is right.
const most_leeway = 0.08

// Noise among close inputs can look like a rise, so one must show by this many standard errors.
const errors_to_rise = 4.0

// Each group is nearer to the job than the one before it, so the last has the last word.
// `own_shortfall` is what the job's own last run showed to be too small.
pub type Peers { own_shortfall: Shortfall, groups: List<Group> }

// `needs` are what the group's jobs would have needed at the job's own input.
data Group { rate: F64, needs: Residuals, say: Say }

// A group that contradicts the risks so far replaces them with its own, and leaves no leeway. Any
// other only holds them to within so far below and above its own.
type Say = replaces | holds(Leeway)

data Leeway { below: F64, above: F64 }

// Some runs near the job, which may become a group.
data Circle { runs: List<Observation>, sort: Sort }

// `near` runs are within a tenth of the job's input, and `close` ones within a hundredth. Those
// that `needed_more` than a retry's last run aren't a fair sample, so they can contradict nothing.
table Sort    | may_replace: Bool | may_hold: Bool {
  near        | true              | false
  close       | true              | true
  needed_more | false             | true
}

pub fn Peers.new(runs: ByInput, model: Model, input: Amount, own_shortfall: Shortfall) -> Peers {
  var peers = Peers { own_shortfall, groups: [] }
  for circle in circles(runs, input, own_shortfall) {
    if circle.sort.may_replace and peers.are_contradicted_by(circle.runs, model, input) {
      peers.groups.push(Group(circle.runs, input, :replaces))
    } else if circle.sort.may_hold and leeway_of(circle.runs, own_shortfall) is some(leeway) {
      peers.groups.push(Group(circle.runs, input, :holds(leeway)))
    }
  }

  peers
}

// The risks so far are the model's, unless a wider group has replaced them.
fn Peers.are_contradicted_by(self, runs: [Observation], model: Model, input: Amount) -> Bool {
  if @groups.last_where(group => group.say is :replaces) is some(wider) {
    contradict(runs, (other, size) => wider.risk(size, other - input))
  } else {
    contradict(runs, (other, size) => model.risk(other, size))
  }
}

// Returns none if too few of the peers needed more than the job is known to.
fn leeway_of(peers: [Observation], own_shortfall: Shortfall) -> Leeway? {
  waiting = peers.count(seen => seen.need is :exactly(peak) and peak > own_shortfall)
  if waiting < fewest_peers { return none }

  // The group's own risks allow for a new record, which takes up some of the leeway.
  Leeway { below: most_leeway, above: most_leeway - 1.0 / F64(waiting + 1) }
}

// Returns the widest circle first.
fn circles(runs: ByInput, input: Amount, own_shortfall: Shortfall) -> List<Circle> {
  close_runs = runs.finished_within(input, input / 100).size
  var found = circle_sizes(runs, input).map(count => Circle {
    runs: runs.nearest(input, count),
    sort: if count <= close_runs { :close } else { :near },
  })

  // Of a great many jobs with this input, those taken above may have too few for a retry to go by.
  if own_shortfall >= 0 and runs.finished_within(input, 0).size > most_peers {
    found.push(Circle { runs: runs.above(input, own_shortfall, most_peers), sort: :needed_more })
  }

  found
}

// Returns how many finished runs to take from those within a tenth of the input, a hundredth, a
// thousandth and none, as long as there are enough.
fn circle_sizes(runs: ByInput, input: Amount) -> List<Size> {
  // Need could have moved on from runs that are a tenth away, if they're all on one side.
  near = runs.finished_within(input, input / 10)
  is_among = near.size > 0 and near[0].input <= input <= near[near.size - 1].input
  var sizes = List<Size>()
  for reach in [if is_among { input / 10 } else { input / 100 }, input / 100, input / 1000, 0] {
    count = runs.finished_within(input, reach).size
    if count >= fewest_peers { sizes.push_unique(min(count, most_peers)) }
  }

  sizes
}

fn Group.new(peers: [Observation], input: Amount, say: Say) -> Group {
  if peers.is_empty() { panic("a group has twenty runs") }

  // The model's rate would let the other jobs back in.
  finished = peers.filter(seen => seen.has_finished())
  rate = if clearly_rise(finished) { trend.fit_straight(finished).rate } else { 0.0 }
  needs = errors_of(peers, seen => trend.height(seen) + rate * F64(input - seen.input))
  Group { rate, needs: Residuals(needs), say }
}

// This is Kendall's test, which goes by order alone. A line can fit well by passing through one or
// two odd runs, or from the usual needs at one input to the rare ones at another.
fn clearly_rise(finished: [Observation]) -> Bool {
  if finished.all(seen => seen.input == finished[0].input) { return false }
  var balance = 0.0
  for at, a in finished {
    for b in finished[..at] {
      balance += F64(order(a.input, b.input) * order(a.need.too_small(), b.need.too_small()))
    }
  }

  runs = F64(finished.size)
  balance > errors_to_rise * (runs * (runs - 1.0) * (2.0 * runs + 5.0) / 18.0).sqrt()
}

fn order(a: Int, b: Int) -> Int {
  if a < b { -1 } else if a > b { 1 } else { 0 }
}

// Returns the chance of needing more than `size`, with an input that's `extra` above the job's.
fn Group.risk(self, size: Int, extra: Int = 0) -> F64 {
  @needs.risk_around(@rate * F64(extra), 1.0, size)
}

pub fn Peers.have_a_say(self) -> Bool { not @groups.is_empty() }

// Returns the model's `risk` for this size, or as near to it as the peers allow. Like that risk,
// it's a part of `waiting`, which is the model's chance of needing more than the job is known to.
pub fn Peers.hold(self, risk: F64, size: Int, waiting: F64) -> F64 {
  var held = risk
  for group in @groups {
    own = group.risk(size) / group.risk(@own_shortfall)
    held = match group.say {
      :replaces => own * waiting
      :holds(leeway) =>
        min(max(held, (own - leeway.below) * waiting), (own + leeway.above) * waiting)
    }
  }

  held
}
