// Tests that a job's risks follow the jobs with inputs close to its own, whatever the others did.

import random

import adviser { Amount, NoSizeFits }

import ./helpers { Job, after, doublings, finishes, plan_for, ran_out, safe_grant_for }

fn share_above(size: Amount, jobs: [Job]) -> F64 {
  F64(jobs.count(job => job.1 > size)) / F64(jobs.size)
}

fn steady_small_jobs() -> List<Job> { List.filled_by(950, j => (1 + j % 10, 500 + 2 * j % 5)) }

test "large jobs that vary aren't given the risks of small ones that are steady" {
  (spread, input) = each((1, 100_000), (50, 100_025))
  large: List<Job> = List.filled_by(50, j => (100_000 + 37 * j % spread, 20_000 + 400 * j))
  jobs = steady_small_jobs() + large
  sizes = List.filled_by(128, i => Amount(1024 * (i + 1)))

  var careful = after(finishes(jobs), sizes, failure_penalty: 100_000)
  plan = plan_for(edit careful, input)
  expect 39_936 <= plan.grant <= 45_056 and plan.risk < 0.1
  expect safe_grant_for(edit careful, 5) == 1024

  var frugal = after(finishes(jobs), sizes)
  cheaper = plan_for(edit frugal, input)
  expect cheaper.risk.is_near(share_above(cheaper.grant, large), 0.1)
}

test "small jobs aren't given the risks of far larger ones" {
  jobs: List<Job> = List.filled_by(500, j => {
    input = 10.pow(j % 10)
    (input, (200 + input) * (90 + 8 * j % 21) / 100)
  })

  var sizer = after(finishes(jobs), doublings(256, 1 << 33))
  expect safe_grant_for(edit sizer, 10) == 256
  expect safe_grant_for(edit sizer, 1000) == 2048
}

// Returns needs that are all alike, steady, widely spread or of two sorts.
fn draw_needs(count: Size, edit rng: random.Rng) -> List<Amount> {
  usual = rng.between(1000, [2000, 100_000][rng.below(2)])
  spread = [0, 5, usual / 10, usual][rng.below(4)]
  share_of_huge = [0.0, 0.0, 0.1, 0.5][rng.below(4)]
  List.filled_by(count, _ => {
    need = usual + rng.below(spread + 1)
    if rng.chance(share_of_huge) { 8 * need } else { need }
  })
}

// Returns some jobs within `reach` of the input, and batches of others that have nothing to do with
// them. Those may be far more, and may lie just beyond the reach.
fn draw_jobs(input: Amount, reach: Amount, edit rng: random.Rng) -> List<Job> {
  count = [20, 50, rng.between(20, 200), if reach == 0 { 700 } else { 200 }][rng.below(4)]
  var jobs: List<Job> =
    draw_needs(count, edit rng).map(need => (input + rng.between(-reach, reach), need))
  for _ in 0..rng.below(4) {
    gap = reach + [1, input / 50, input / 2, input - reach][rng.below(4)]
    from = if rng.chance(0.5) { input - gap } else { input + gap * [1, 100][rng.below(2)] }
    width = [1, 10, input][rng.below(3)]
    for need in draw_needs([2, 30, 300][rng.below(3)], edit rng) {
      further = rng.below(width)
      jobs.push((if from > input { from + further } else { max(from - further, 0) }, need))
    }
  }

  rng.shuffle(edit jobs)
  jobs
}

// This follows README.md.
fn like_mine(input: Amount, jobs: [Job]) -> List<Job> {
  for reach in [0, input / 1000, input / 100] {
    close = jobs.filter(job => (job.0 - input).abs() <= reach)
    if close.size >= 20 { return close }
  }

  panic("twenty jobs are close")
}

test "given twenty jobs like mine, my risks are within ten points of their share" (seed: u32) {
  set_time_limit(120s)
  var rng = random.new(seed)
  input = Amount([1000, 100_000, 1 << 40][rng.below(3)])
  jobs = draw_jobs(input, [0, input / 1000, input / 100][rng.below(3)], edit rng)
  peers = like_mine(input, jobs)
  sizes = List.filled_by(8, _ => Amount(peers[rng.below(peers.size)].1 + rng.between(-1, 1)))
  var sizer = after(finishes(jobs), sizes + [10_000_000], [0, 1_000_000][rng.below(2)])

  // The risk of no fit under a ceiling shows the risk of a size that wouldn't be granted.
  for largest in [10_000_000] + sizes {
    sizer.set_ceiling("sweep", "memory", largest)
    plan = plan_for(edit sizer, input) catch NoSizeFits(_) {
      expect not jobs.any(job => job.0 >= input and job.1 <= largest)
      continue
    }

    expect plan.risk.is_near(share_above(plan.grant, peers), 0.1)
    expect plan.risk_of_no_fit.is_near(share_above(largest, peers), 0.1)
  }

  // A retry goes by those that needed more than its last grant.
  sizer.set_ceiling("sweep", "memory", none)
  for grant in sizes {
    waiting = peers.filter(job => job.1 > grant)
    if waiting.size < 20 { continue }
    plan = sizer.retry(ran_out(input, grant))["memory"]
    expect plan.risk.is_near(share_above(plan.grant, waiting), 0.1)
  }
}

// The job with the largest input needed 30,800, which is a floor for that input.
test "one run's floor bounds the grant, but doesn't outweigh many jobs like mine" {
  large: List<Job> = List.filled_by(50, j => (100_000 + 37 * j % 50, 20_000 + 400 * j))
  var sizer = after(finishes(large), [30_000, 35_000, 1_000_000])
  plan = plan_for(edit sizer, 100_049)
  expect plan.grant == 35_000 and plan.risk.is_near(share_above(35_000, large), 0.1)
}

test "jobs that have levelled off aren't given the slope of the others" {
  rising: List<Job> = List.filled_by(1000, j => (1 + j, 3 * (1 + j)))
  (step, input) = each((1, 10_000), (1, 10_099), (20, 11_000))
  level: List<Job> = List.filled_by(100, j => (10_000 + step * j, 3400 + 37 * j % 100))
  var sizer = after(finishes(rising + level), [3500, 4096, 1_000_000])
  expect safe_grant_for(edit sizer, input) == 3500
}

test "a clear rise among jobs like mine is followed" {
  steep: List<Job> = List.filled_by(50, j => (100_000 + j, 20_000 + 400 * j))
  var sizer =
    after(finishes(steady_small_jobs() + steep), List.filled_by(128, i => Amount(1024 * (i + 1))))
  expect safe_grant_for(edit sizer, 100_010) == 24_576
  expect safe_grant_for(edit sizer, 100_040) == 36_864
}

test "runs like mine that ran out count as needing more, and those killed early don't hide the rest" {
  large: List<Job> = List.filled_by(50, j => (100_000, 20_000 + 400 * j))
  (limit, count, risk) = each((40_000, 50, 0.5), (1024, 5000, 0.0))
  var sizer = after(finishes(steady_small_jobs() + large), [1024, 40_000])
  for _ in 0..count { sizer.report(ran_out(100_000, limit)) }
  expect plan_for(edit sizer, 100_000).risk_of_no_fit.is_near(risk, 0.1)
}

test "a retry goes by the few that needed more, among a great many jobs with my input" {
  jobs: List<Job> = List.filled_by(1000, j => (1000, if j < 25 { 2000 + j } else { 500 }))
  others: List<Job> = List.filled_by(25, j => (900, 9000 + j))
  var sizer = after(finishes(jobs + others), [1024, 2048, 1_000_000])
  plan = sizer.retry(ran_out(1000, 1024))["memory"]
  expect plan.grant == 2048 and plan.risk < 0.1
}

test "a line from the usual needs at one input to the rare ones at another isn't a rise" {
  counts = [(999, 11, 1), (1000, 2, 4), (1001, 3, 4)]
  jobs: List<Job> = counts.flat_map(((input, usual, huge)) => {
    List.filled_by(usual + huge, j => (input, if j < usual { 51_892 + j } else { 415_160 + j }))
  })

  var sizer = after(finishes(jobs), [60_000])
  expect plan_for(edit sizer, 1000).risk.is_near(share_above(60_000, jobs), 0.1)
}

test "two odd runs among jobs like mine aren't a rise" {
  var sizer =
    after(finishes(List.filled(100, (1000, 3000)) + [(1001, 3300), (1002, 3600)]), [4096, 8192])
  expect safe_grant_for(edit sizer, 1009) == 4096
}

test "one job that exits early doesn't undo twenty with its input" {
  small: List<Job> = List.filled_by(1000, j => (1 + j, 900 + 37 * j % 100))
  large: List<Job> = List.filled_by(20, j => (2000, 10_000 + j))
  var sizer = after(finishes(small + large + [(2000, 50)]))
  expect plan_for(edit sizer, 2000).grant == 16_384
}
