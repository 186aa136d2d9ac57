// Tests that a job's risks follow the jobs with inputs close to its own, whatever the others did.

import random

import adviser { Amount, NoSizeFits, Run, Usage }

import ./histories { Job, after, doublings, expect_safe, plan_for }

fn share_above(size: Amount, jobs: [Job]) -> F64 {
  F64(jobs.count(job => job.1 > size)) / F64(jobs.size)
}

fn steady_small_jobs() -> List<Job> { List.filled_by(950, j => (1 + j % 10, 500 + 2 * j % 5)) }

test "large jobs that vary aren't given the risks of small ones that are steady" {
  (spread, input) = each((1, 100_000), (50, 100_025))
  large: List<Job> = List.filled_by(50, j => (100_000 + 37 * j % spread, 20_000 + 400 * j))
  jobs = steady_small_jobs() + large
  sizes = List.filled_by(128, i => Amount(1024 * (i + 1)))

  var careful = after(jobs, sizes, failure_penalty: 100_000)
  plan = plan_for(edit careful, input)
  expect 39_936 <= plan.grant <= 45_056 and plan.risk < 0.1
  expect_safe(edit careful, 5, 1024)

  var frugal = after(jobs, sizes)
  cheaper = plan_for(edit frugal, input)
  expect cheaper.risk.is_near(share_above(cheaper.grant, large), 0.1)
}

test "small jobs aren't given the risks of far larger ones" {
  jobs: List<Job> = List.filled_by(500, j => {
    input = 10.pow(j % 10)
    (input, (200 + input) * (90 + 8 * j % 21) / 100)
  })

  var sizer = after(jobs, doublings(256, 1 << 33))
  expect_safe(edit sizer, 10, 256)
  expect_safe(edit sizer, 1000, 2048)
}

// Returns needs that are all alike, steady, widely spread or of two sorts.
fn draw_needs(count: Size, edit rng: random.Rng) -> List<Amount> {
  usual = rng.between(1000, [2000, 100_000][rng.below(2)])
  spread = [0, 5, usual / 10, usual][rng.below(4)]
  share_of_huge = [0.0, 0.0, 0.1, 0.5][rng.below(4)]
  List.filled_by(count, _ => {
    need = usual + rng.below(spread + 1)
    if rng.chance(share_of_huge) { 8 * need } else { need }
  })
}

// Returns some jobs within `reach` of the input, and batches of others that have nothing to do with
// them. Those may be far more, and may lie just beyond the reach.
fn draw_jobs(input: Amount, reach: Amount, edit rng: random.Rng) -> List<Job> {
  count = [20, 50, rng.between(20, 200), if reach == 0 { 700 } else { 200 }][rng.below(4)]
  var jobs: List<Job> =
    draw_needs(count, edit rng).map(need => (input + rng.between(-reach, reach), need))
  for _ in 0..rng.below(4) {
    gap = reach + [1, input / 50, input / 2, input - reach][rng.below(4)]
    from = if rng.chance(0.5) { input - gap } else { input + gap * [1, 100][rng.below(2)] }
    width = [1, 10, input][rng.below(3)]
    for need in draw_needs([2, 30, 300][rng.below(3)], edit rng) {
      further = rng.below(width)
      jobs.push((if from > input { from + further } else { max(from - further, 0) }, need))
    }
  }

  rng.shuffle(edit jobs)
  jobs
}

// This follows README.md.
fn like_mine(input: Amount, jobs: [Job]) -> List<Job> {
  for reach in [0, input / 1000, input / 100] {
    close = jobs.filter(job => (job.0 - input).abs() <= reach)
    if close.size >= 20 { return close }
  }

  panic("twenty jobs are close")
}

test "given twenty jobs like mine, my risks are within ten points of their share" (seed: u32) {
  set_time_limit(120s)
  var rng = random.new(seed)
  input = Amount([1000, 100_000, 1 << 40][rng.below(3)])
  jobs = draw_jobs(input, [0, input / 1000, input / 100][rng.below(3)], edit rng)
  peers = like_mine(input, jobs)
  sizes = List.filled_by(8, _ => Amount(peers[rng.below(peers.size)].1 + rng.between(-1, 1)))
  var sizer = after(jobs, sizes + [10_000_000], [0, 1_000_000][rng.below(2)])

  // The risk of no fit under a ceiling shows the risk of a size that wouldn't be granted.
  for largest in [10_000_000] + sizes {
    sizer.set_ceiling("job", "memory", largest)
    plan = plan_for(edit sizer, input) catch NoSizeFits(_) {
      expect not jobs.any(job => job.0 >= input and job.1 <= largest)
      continue
    }

    expect plan.risk.is_near(share_above(plan.grant, peers), 0.1)
    expect plan.risk_of_no_fit.is_near(share_above(largest, peers), 0.1)
  }

  // A retry goes by those that needed more than its last grant.
  sizer.set_ceiling("job", "memory", none)
  for grant in sizes {
    waiting = peers.filter(job => job.1 > grant)
    if waiting.size < 20 { continue }
    memory = Usage { grant, peak: grant, ran_out: true }
    failed = Run { kind: "job", input_size: input, usage: Map.of_pairs([("memory", memory)]) }
    plan = sizer.retry(failed)["memory"]
    expect plan.risk.is_near(share_above(plan.grant, waiting), 0.1)
  }
}
