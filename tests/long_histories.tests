// Tests histories that are too long to be studied whole. test/long_histories.stet has longer ones.

import ./helpers { Job, after, doublings, finishes, plan_for, report_all, safe_grant_for }

fn rising_job(j: Size) -> Job { (1 + j % 1000, 500 + 3 * (1 + j % 1000)) }

test "a dozen level runs show that need has levelled off, however many rose before them" {
  set_time_limit(120s)
  level: List<Job> = List.filled_by(12, j => (1010 + 10 * j, 3500))
  var sizer = after(finishes(level + List.filled_by(10_000, rising_job)))
  for j in 10_000..=10_040 {
    expect plan_for(edit sizer, 8000) succeeds
    report_all(edit sizer, finishes([rising_job(j)]))
  }
}

test "twenty large jobs show a square, among fifty thousand small ones" {
  large: List<Job> = List.filled_by(20, j => (500 * (j + 1), 1000 + 250 * (j + 1) * (j + 1)))
  small: List<Job> = List.filled_by(50_000, j => (10 + j % 11, 10 * (90 + 8 * j % 21)))
  var sizer = after(finishes(large + small), doublings(1024, 131_072))
  expect plan_for(edit sizer, 1000).grant is 2048 | 4096
  expect safe_grant_for(edit sizer, 2000) == 8192
  expect safe_grant_for(edit sizer, 4000) == 32_768
}
