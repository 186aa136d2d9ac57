// Compares the plans that `advise` and `retry` return with every other ladder that was allowed.
//
// The model here follows NOTES.md. It shares only the forecast with the adviser, and gives that its
// own list of jobs.

import random

import ./adviser { Adviser, Amount, Invalid, NoRuns, NoSizeFits, Plan, Resource, Run, Usage }

import ./evidence { Need, Observation }
import ./model { Model }
import ./tests/helpers { finished, ran_out, run_of }

// One resource, and what the runs so far have shown of it.
data Ledger {
  name: Text,
  sizes: List<Amount>,
  lost_percent: Amount,
  penalty: Amount,
  ceiling: Int? = none,
  runs: List<Observation> = [],
  jobs: List<Observation> = [],
}

fn draw_ledger(name: Text, edit rng: random.Rng) -> Ledger {
  largest = Amount(rng.between(150, 400))
  var sizes = List.filled_by(rng.below(7), _ => Amount(rng.below(150))).sorted() + [largest]
  sizes.dedup()
  Ledger {
    name,
    sizes,
    lost_percent: [0, 30, 100, 400][rng.below(4)],
    penalty: [0, 0, 25, 600][rng.below(4)],
  }
}

fn Ledger.allowed(self) -> List<Amount> { @sizes.filter(size => size <= (@ceiling else size)) }

fn Ledger.largest(self) -> Amount { @allowed().max() else panic("a ceiling leaves a size") }

fn least_of(need: Need) -> Int {
  match need {
    :exactly(peak) => peak
    :more_than(limit) => limit + 1
  }
}

fn Ledger.shown_by(self, run: Run) -> Need {
  usage = run.usage[@name]
  if usage.ran_out { return :more_than(usage.grant) }
  if run.usage.any((_, other) => other.ran_out) { return :more_than(usage.peak - 1) }
  :exactly(usage.peak)
}

// Half of the jobs have no id, and the rest reuse two.
fn id_of(job: Size) -> Text? {
  if job % 2 == 0 { none } else { "{job % 4}" }
}

fn Ledger.record(edit self, run: Run, job: Size) {
  seen = Observation { input: run.input_size, need: @shown_by(run), job }
  @runs.push(seen)
  confirmed = @jobs.find_last_where(earlier => {
    earlier.input == seen.input
      and id_of(earlier.job) == id_of(job)
      and earlier.need is :more_than(_)
      and least_of(earlier.need) <= least_of(seen.need)
  })

  if run.is_retry and confirmed is some(at) { @jobs[at] = seen } else { @jobs.push(seen) }
}

fn Ledger.floors(self, input: Amount) -> List<Observation> {
  @runs.filter(
    floor => floor.input <= input and not @runs.any(other => {
      other.input >= floor.input and other.need is :exactly(peak) and peak < least_of(floor.need)
    })
  )
}

fn Ledger.has_fitted(self, input: Amount) -> Bool {
  @runs.any(run => run.input >= input and run.need is :exactly(peak) and peak <= @largest())
}

// What's known of one job, and so what it may be offered.
data Job {
  model: Model,
  input: Amount,
  least_need: Int,
  least_grant: Int,
  least_risk: F64,
  is_refused: Bool,
}

// `failed` is the job's own run, if this is a retry.
fn Ledger.job(self, input: Amount, failed: Run?) -> Job {
  own_need = if failed is some(run) { least_of(@shown_by(run)) } else { 0 }
  own_grant = if failed is some(run) { min(run.usage[@name].grant, @largest()) } else { 0 }
  floors = @floors(input)
  too_large = @runs.filter(run => run.input <= input and least_of(run.need) > @largest())
  runaways = Set.of(too_large.filter(run => not @has_fitted(run.input)).map(run => run.job)).size
  floor = floors.map(run => least_of(run.need)).max() else 0
  model = Model(@jobs)
  known = floors.filter(run => runaways == 0 and not model.odd_jobs.has(run.job))
  least_need = max(known.map(run => least_of(run.need)).max() else 0, own_need)
  is_hopeless =
    not @has_fitted(input) and model.least_need(input) is some(need) and need > F64(@largest())
  Job {
    model,
    input,
    least_need,
    least_grant: if runaways > 0 { @largest() } else { max(floor, max(own_need, own_grant)) },
    least_risk: F64(runaways) / F64(Set.of(@runs.map(run => run.job)).size + 1),
    is_refused: own_need > @largest() or runaways >= 3 or is_hopeless,
  }
}

// Returns the chance that the job needs more than this size, given what it's known to need.
fn Job.risk(self, size: Int) -> F64 {
  @model.risk(@input, size) / @model.risk(@input, @least_need - 1)
}

// Returns what a job with this need wastes on its way up a ladder.
fn Ledger.waste(self, rungs: [Amount], need: Int) -> F64 {
  var waste = 0.0
  for rung in rungs {
    if need <= rung { return waste + F64(rung - need) }
    waste += F64(rung * @lost_percent) / 100.0 + F64(@penalty)
  }

  waste
}

// Each need is rounded up to a size that may be offered, which saves the same on every ladder.
fn Ledger.needs(self, job: Job) -> List<(Int, F64)> {
  var needs = List<(Int, F64)>(), left = 1.0
  for size in @allowed().filter(each => each >= job.least_grant) {
    needs.push((size, left - job.risk(size)))
    left = job.risk(size)
  }

  needs + [(@largest() + 1, left)]
}

fn Ledger.expect_best(self, plan: Plan, job: Job) {
  expect plan.grant >= job.least_grant
  expect plan.risk.is_near(max(job.risk(plan.grant), job.least_risk), 1e-12)
  expect plan.risk_of_no_fit.is_near(max(job.risk(@largest()), job.least_risk), 1e-12)

  tries = [plan.grant] + plan.retries
  expect tries.all(size => @allowed().has(size)) and tries.last() == @largest()

  // Waste can't tell a free try from none, so each try before the last must also have a chance.
  var left = 1.0
  for size in tries[..tries.size - 1] {
    expect job.risk(size) < left
    left = job.risk(size)
  }

  needs = @needs(job)
  least = needs.sum(((need, chance)) => chance * @waste(tries, need))
  optional = @sizes.filter(size => job.least_grant <= size < @largest())
  for subset in 0..(1 << optional.size) {
    var rungs = List<Amount>()
    for i, size in optional {
      if ((subset >> i) & 1) == 1 { rungs.push(size) }
    }

    rungs.push(@largest())
    expect least <= needs.sum(((need, chance)) => chance * @waste(rungs, need)) + 1e-9
  }
}

fn expect_right(
  ledgers: [Ledger],
  input: Amount,
  failed: Run?,
  ask: fn() -> Map<Text, Plan> fails NoSizeFits,
) {
  jobs = ledgers.map(ledger => ledger.job(input, failed))
  plans = ask() catch refusal {
    expect jobs.find_where(job => job.is_refused) is some(at)
      and ledgers[at].name == refusal.resource
      and ledgers[at].largest() == refusal.largest
    return
  }

  expect jobs.all(job => not job.is_refused)
  for at, ledger in ledgers { ledger.expect_best(plans[ledger.name], jobs[at]) }
}

// A ceiling is a size, or somewhat above one.
fn draw_ceiling(sizes: [Amount], edit rng: random.Rng) -> Int? {
  if rng.chance(0.2) { return none }
  sizes[rng.below(sizes.size)] + if rng.chance(0.5) { 0 } else { rng.below(50) }
}

// Most jobs are small, some are four times that, and a few are larger than any size.
fn draw_need(input: Amount, edit rng: random.Rng) -> Amount {
  usual = 10 + input + rng.below(40)
  if rng.chance(0.03) { 500 } else if rng.chance(0.15) { 4 * usual } else { usual }
}

// A run that's stopped may be only part of the way to its peak in a resource that it had enough of.
fn draw_usage(needs: [Amount], edit rng: random.Rng) -> List<Usage> {
  grants = needs.map(_ => Amount(rng.below(300)))
  is_stopped = needs[0] > grants[0] or needs[1] > grants[1]
  List.filled_by(2, at => Usage {
    grant: grants[at],
    peak: min(needs[at], grants[at]) / (if is_stopped { rng.between(1, 3) } else { 1 }),
    ran_out: needs[at] > grants[at],
  })
}

test "no ladder that the floors allow wastes less than the plan" (seed: u32) {
  set_time_limit(120s)
  expect_best_plans(seed, has_ceilings: false)
}

test "under ceilings that come and go, no allowed ladder wastes less than the plan" (seed: u32) {
  set_time_limit(120s)
  expect_best_plans(seed, has_ceilings: true)
}

fn expect_best_plans(seed: u32, has_ceilings: Bool) {
  var rng = random.new(seed)
  var ledgers = [draw_ledger("memory", edit rng), draw_ledger("disk", edit rng)]
  var advice =
    Adviser(ledgers.map(each => Resource(each.name, each.sizes, each.lost_percent, each.penalty)))
  for job in 0..rng.between(1, 14) {
    for edit ledger in ledgers {
      if has_ceilings and rng.chance(0.4) {
        ledger.ceiling = draw_ceiling(ledger.sizes, edit rng)
        advice.set_ceiling("sweep", ledger.name, ledger.ceiling)
      }
    }

    input = Amount(10 * rng.below(4))
    needs = [draw_need(input, edit rng), draw_need(input, edit rng)]
    for attempt in 0..3 {
      used = draw_usage(needs, edit rng)
      run = Run { ..run_of(input, used[0], used[1], id_of(job)), is_retry: attempt > 0 }
      is_stopped = used.any(each => each.ran_out)

      // A caller may ask for the retry before it reports the run, or after.
      if is_stopped and job > 0 and rng.chance(0.3) {
        expect_right_retry(edit advice, ledgers, run)
      }

      advice.report(run)
      for edit ledger in ledgers { ledger.record(run, job) }
      if not is_stopped { break }
      expect_right_retry(edit advice, ledgers, run)
    }

    asked: Amount = [0, 10, 25, 30, 60, 900][rng.below(6)]
    expect_right(ledgers, asked, none, () => advice.advise("sweep", asked) catch NoRuns(_) {
      panic("one ran")
    })
  }
}

fn expect_right_retry(edit advice: Adviser, ledgers: [Ledger], run: Run) {
  expect_right(ledgers, run.input_size, run, () => advice.retry(run) catch Invalid(_) {
    panic("it ran out")
  })
}

// The tests below work the waste out by hand, so they don't rely on the forecast.

// Of 199 runs, 100 need 10, 80 need 100 and 19 need 1000. The next may set a record, so its chances
// of needing more than 10 and more than 100 are 100 and 20 in 200.
fn three_modes(lost_percent: Amount, failure_penalty: Amount) -> Adviser {
  var advice = Adviser([Resource("memory", [10, 100, 1000], lost_percent, failure_penalty)])
  for (count, peak) in [(100, 10), (80, 100), (19, 1000)] {
    for _ in 0..count { advice.report(finished(7, peak)) }
  }

  advice
}

test "first advice buys headroom just when a failure costs more than it" {
  // Starting at 10 and not 100 saves 90 on half of the jobs, and fails on the other half.
  (lost_percent, failure_penalty, grant) =
    each((100, 79, 10), (100, 81, 100), (890, 0, 10), (910, 0, 100), (0, 89, 10), (0, 91, 100))
  var advice = three_modes(lost_percent, failure_penalty)
  expect advice.advise("sweep", 7)["memory"].grant == grant
}

test "a retry weighs only the jobs that are still waiting" {
  // Of those that need more than 10, trying 100 saves 900 on four in five, and fails on the fifth.
  (lost_percent, failure_penalty, grant) =
    each((100, 3499, 100), (100, 3501, 1000), (3590, 0, 100), (3610, 0, 1000))
  var advice = three_modes(lost_percent, failure_penalty)
  plan = advice.retry(ran_out(7, 10))["memory"]
  expect plan.grant == grant
  if grant == 100 { expect plan.risk.is_near(0.2, 1e-9) }
}

test "a size that's sure to fail isn't tried, even if failing costs nothing" {
  memory = each(
    Resource("memory", [0, 1000, 3000, 7000, 10_000]),
    Resource("memory", List.filled_by(20, i => Amount(500 * (i + 1))), lost_percent: 0),
  )

  peaks: List<Amount> =
    each([3352, 6820, 2568, 6170, 3705], [6909, 5937, 3187, 2346, 4097, 3850, 8994, 6285])
  var advice = Adviser([memory])
  for peak in peaks { advice.report(finished(100, peak)) }
  plan = advice.advise("sweep", 99)["memory"]
  expect plan.grant > 2000 and plan.risk < 1.0
}
