// Tests when a job is refused on an estimate. A refused job never runs, so a wrong refusal lasts.

import random

import adviser { Adviser, Amount, Invalid, NoRuns, NoSizeFits, Plan, Usage }

import ./helpers { Job, after, finishes, fitted, grant_for, largest, ran_out, run_of }

fn after_finishing(jobs: [Job]) -> Adviser { after(finishes(jobs), [1024, 4096, largest]) }

// The fit explains these two runs by errors that widen, so at input 0 it allows almost none.
test "a job isn't refused on an estimate once one with a larger input has fitted" {
  var advice = after_finishing([(0, 40_000), (90, each(400, largest))])
  input = each(0, 10, 90)
  expect advice.advise("sweep", input) succeeds
  expect advice.retry(ran_out(input, 1024)) succeeds
}

// Returns the estimate on which first advice is refused, and expects the same of a retry.
fn Adviser.estimate_against(edit self, input_size: Amount) -> F64? {
  first = estimate_in(() => @advise("sweep", input_size) catch NoRuns(_) { panic("a job has run") })
  again = estimate_in(() => @retry(ran_out(input_size, 0)) catch Invalid(_) { panic("it ran out") })
  expect first == again
  first
}

fn estimate_in(ask: fn() -> Map<Text, Plan> fails NoSizeFits) -> F64? {
  _ = ask() catch refusal {
    :estimated(need) = refusal.reason else panic("no test here has three runaways")
    return need
  }

  none
}

// At most two runs are above the largest size, so only an estimate can refuse.
test "with one input, the estimate is the most frugal run that finished" (seed: u32) {
  var rng = random.new(seed)
  peaks =
    List.filled_by(rng.between(1, 2), _ => Amount(largest + rng.between(-2, 2) * rng.below(3)))
  var advice = after_finishing(peaks.map(peak => (Amount(50), peak)))
  for _ in 0..rng.below(20) { advice.report(ran_out(50, rng.below(largest))) }

  least = peaks.min() else panic("there is a peak")
  expected = if least > largest { F64(least) } else { none }
  expect advice.estimate_against(50) == expected and advice.estimate_against(5000) == expected
}

test "on an exact line, a job that fits is never refused, and one that's far too large is" (
  seed: u32,
) {
  var rng = random.new(seed)
  base = rng.below(2000)
  rate = rng.between(20, 100)
  count = rng.between(1, 40)
  var advice = after_finishing(List.filled_by(count, i => {
    input = Amount(100 * (i + 1) / count)
    (input, Amount(base + rate * input))
  }))

  last_to_fit = (largest - base) / rate
  for input in [0, 100, rng.below(last_to_fit), last_to_fit] {
    expect advice.estimate_against(input) is none
  }

  // An estimate is the least that the job could need, and two runs don't fix a slope.
  estimate = advice.estimate_against(2 * last_to_fit)
  if estimate is some(need) { expect need <= F64(base + rate * 2 * last_to_fit) }
  if count <= 2 { expect estimate is none }
  if count >= 10 { expect estimate is not none }
}

// Need is 1000 + 10 * input, give or take a fifth, and the inputs are below 1000.
fn after_noisy_runs(seed: Int, fewest: Size, most: Size) -> Adviser {
  var rng = random.new(seed)
  after_finishing(List.filled_by(rng.between(fewest, most), _ => {
    input = Amount(rng.below(1000))
    (input, Amount((1000 + 10 * input) * rng.between(80, 120) / 100))
  }))
}

// A sample can look steeper than the truth by luck, so this counts the errors over many. With 20 to
// 60 runs, seed 2 is such a sample: it passes for a square.
test "among noisy runs, an estimate is seldom wrong" {
  set_time_limit(120s)
  (fewest, most, even_limit, hopeless_limit) = each((3, 9, 45, 24), (20, 60, 3, 12))

  // Every job with input 1265 fits, half of those with input 1538 do, and none with input 5000.
  var sure_refused = 0, even_refused = 0, hopeless_planned = 0
  for seed in 0..300 {
    var advice = after_noisy_runs(seed, fewest, most)
    if advice.estimate_against(1265) is not none { sure_refused += 1 }
    if advice.estimate_against(1538) is not none { even_refused += 1 }
    if advice.estimate_against(5000) is none { hopeless_planned += 1 }
  }

  expect sure_refused <= 3 and even_refused <= even_limit
  expect hopeless_planned <= hopeless_limit
}

// Need is 300 plus the input's square, give or take a fifth, so input 1000 needs about a million.
test "a job that's far too large is refused, when need grows as a noisy square" {
  var rng = random.new(1)
  var advice = after_finishing(List.filled_by(200, _ => {
    input = Amount(rng.between(1, 100))
    (input, Amount((300 + input * input) * rng.between(80, 120) / 100))
  }))

  expect advice.estimate_against(each(300, 1000, 1_000_000)) is not none
}

// Need grows with the input, its square or its square root. Its noise may grow along with it.
fn draw_runs(edit rng: random.Rng) -> List<Job> {
  power = [0.5, 1.0, 2.0][rng.below(3)]
  (base, growth) = (F64(rng.below(3000)), F64(rng.below(10_000)))
  (percent, noise) = (rng.below(40), rng.below(2) * rng.below(500))
  List.filled_by(rng.between(3, 60), _ => {
    input = Amount(rng.below(101))
    usual = (base + growth * (F64(input) / 100.0).pow(power)).to_int_clamped(0, largest)
    (input, Amount(usual * (100 - rng.below(percent + 1)) / 100 + rng.below(noise + 1)))
  })
}

test "beyond the inputs seen, a larger job is refused if a smaller one is" (seed: u32) {
  set_time_limit(120s)
  var rng = random.new(seed)
  var advice = after_finishing(draw_runs(edit rng)), smaller: F64? = none
  for doublings in 0..20 {
    estimate = advice.estimate_against(100 << doublings)
    if smaller is some(need) { expect estimate is some(larger) and larger >= need }
    smaller = estimate
  }
}

test "one odd run at a new input doesn't get the jobs beyond it refused" {
  odd: Job = each((1001, 3300), (999, 50), (1010, 9000), (1010, 20_000))
  var advice = after_finishing(List.filled(100, (Amount(1000), Amount(3000))) + [odd])
  expect advice.estimate_against(each(1010, 1050, 1100)) is none
}

// Need is 1500 + 5 * input, so input 1000 needs 6500.
test "two runaways after a handful of runs don't get a larger job refused" {
  var advice = after_finishing(List.filled_by(5, i => (Amount(101 + i), Amount(2005 + 5 * i))))
  for input in [106, 107] { advice.report(ran_out(input, largest)) }
  expect advice.estimate_against(1000) is none
}

// The usual runs lie on a line, and their inputs may be all alike, close together or far apart. The
// odd ones have any input and need, and may have run out.
test "a job that the usual runs show to fit isn't refused, whatever two others did" (seed: u32) {
  set_time_limit(120s)
  var rng = random.new(seed)
  (base, rate, spread) = (rng.below(3000), rng.below(4), [1, 2, 20, 1000][rng.below(4)])
  var advice = after_finishing(List.filled_by(rng.between(6, 60), _ => {
    input = Amount(1000 + rng.below(spread))
    (input, Amount(base + rate * input))
  }))

  for _ in 0..rng.between(1, 2) {
    reach = [2, 20, 1000][rng.below(3)]
    input = Amount(1000 + rng.between(-reach, spread + reach))
    peak = Amount([rng.below(100), rng.below(largest), largest, 40_000][rng.below(4)])
    advice.report(run_of(input, Usage { grant: peak, peak, ran_out: rng.chance(0.3) }))
  }

  last_to_fit = (largest - base) / max(rate, 1)
  for input in [1000 + spread, 3000, rng.below(last_to_fit), last_to_fit] {
    expect advice.estimate_against(input) is none
  }
}

test "a job whose need has levelled off isn't refused for a larger input" {
  var advice =
    after_finishing(List.filled_by(100, i => (Amount(i + 1), Amount(100 + 180 * min(i + 1, 80)))))
  expect advice.estimate_against(each(120, 5000)) is none
}

test "however need grew at first, no job is refused once a dozen runs show it level" (seed: u32) {
  set_time_limit(120s)
  var rng = random.new(seed)
  rising = draw_runs(edit rng)
  cap = rising.map(run => run.1).max() else panic("there are runs")
  step = rng.between(1, 10)
  var runs = rising + List.filled_by(rng.between(12, 60), i => (Amount(101 + step * i), cap))
  rng.shuffle(edit runs)
  var advice = after_finishing(runs)
  expect advice.estimate_against(each(1000, 1_000_000)) is none
}

test "no job is refused once a dozen runs show need level, after thousands rose" (seed: u32) {
  set_time_limit(120s)
  var rng = random.new(seed)
  rising = draw_runs(edit rng)
  cap = rising.map(run => run.1).max() else panic("there are runs")
  step = rng.between(1, 10)
  var runs = List.filled_by(rng.between(2000, 12_000), i => rising[i % rising.size])
    + List.filled_by(rng.between(12, 20), i => (Amount(101 + step * i), cap))
  rng.shuffle(edit runs)
  var advice = after_finishing(runs)
  for input in [1000, 1_000_000] { expect advice.estimate_against(input) is none }
}

// Every job needs from 2700 to 3300, whatever its input.
test "noise among close inputs doesn't get a job of twice the size refused" {
  var rng = random.new(each(0, 7))
  var advice = after_finishing(
    List.filled_by(30, _ => (Amount(1000 + rng.below(5)), Amount(rng.between(2700, 3300))))
  )
  expect advice.estimate_against(2000) is none
}

// A square's hopeful line is its tangent, which rises twice as fast as in proportion.
test "an estimate rises at most twice as fast as the input, from the largest that finished" (
  seed: u32,
) {
  set_time_limit(120s)
  var rng = random.new(seed)
  offset = [1, 1000, 1_000_000][rng.below(3)]
  runs = draw_runs(edit rng).map(((input, peak)) => (Amount(offset + input), peak))
  (top, peak) = runs.max() else panic("there are runs")
  var advice = after_finishing(runs)
  for times in [1, 2, 5, 1000] {
    if advice.estimate_against(times * top) is some(need) {
      expect need <= F64((2 * times - 1) * peak)
    }
  }
}

// README.md shows this.
test "a caller overrules an estimate by running the job at the largest size" {
  var advice = after_finishing(List.filled_by(100, i => (Amount(i + 1), Amount(400 + 30 * i))))
  expect advice.estimate_against(1000) is not none
  grant = advice.advise("sweep", 1000)["memory"].grant catch NoSizeFits(refusal) {
    if refusal.reason is not :estimated(_) { fail refusal }
    refusal.largest
  }

  advice.report(run_of(1000, fitted(grant, 9000)))
  expect grant_for(edit advice, 1000) == largest
}
