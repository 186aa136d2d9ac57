// Tests that a job's risks follow the jobs with inputs close to its own, whatever the others did.

import adviser { Amount }

import ./histories { Job, after, doublings, expect_safe, plan_for }

fn share_above(size: Amount, jobs: [Job]) -> F64 {
  F64(jobs.count(job => job.1 > size)) / F64(jobs.size)
}

fn steady_small_jobs() -> List<Job> { List.filled_by(950, j => (1 + j % 10, 500 + 2 * j % 5)) }

test "large jobs that vary aren't given the risks of small ones that are steady" {
  (spread, input) = each((1, 100_000), (50, 100_025))
  large: List<Job> = List.filled_by(50, j => (100_000 + 37 * j % spread, 20_000 + 400 * j))
  jobs = steady_small_jobs() + large
  sizes = List.filled_by(128, i => Amount(1024 * (i + 1)))

  var careful = after(jobs, sizes, failure_penalty: 100_000)
  plan = plan_for(edit careful, input)
  expect 39_936 <= plan.grant <= 45_056 and plan.risk < 0.1
  expect_safe(edit careful, 5, 1024)

  var frugal = after(jobs, sizes)
  cheaper = plan_for(edit frugal, input)
  expect cheaper.risk.is_near(share_above(cheaper.grant, large), 0.1)
}

test "small jobs aren't given the risks of far larger ones" {
  jobs: List<Job> = List.filled_by(500, j => {
    input = 10.pow(j % 10)
    (input, (200 + input) * (90 + 8 * j % 21) / 100)
  })

  var sizer = after(jobs, doublings(256, 1 << 33))
  expect_safe(edit sizer, 10, 256)
  expect_safe(edit sizer, 1000, 2048)
}
