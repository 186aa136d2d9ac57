// Tests histories that are too long to be studied whole. test/long_histories.stet has longer ones.

import ./histories { Job, after, doublings, finish, plan_for }

fn rising_job(j: Size) -> Job { (1 + j % 1000, 500 + 3 * (1 + j % 1000)) }

test "a dozen level runs show that need has levelled off, however many rose before them" {
  set_time_limit(120s)
  level: List<Job> = List.filled_by(12, j => (1010 + 10 * j, 3500))
  var sizer = after(level + List.filled_by(10_000, rising_job), doublings(1024, 16_384))
  for j in 10_000..=10_040 {
    expect plan_for(edit sizer, 8000) succeeds
    finish(edit sizer, rising_job(j), 16_384)
  }
}
