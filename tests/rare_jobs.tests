// Tests that a crowd of jobs doesn't spoil the advice for the rare ones that are far from it.

import ./histories { Job, after, doublings, expect_safe }

test "a straight line is followed when most peaks are rounded to the same amount" {
  jobs: List<Job> =
    List.filled_by(500, j => (10_000 / (j + 1), (500 + 10_000 / (j + 1)).round_up(256)))
  var sizer = after(jobs, doublings(1024, 131_072))
  for (input, grant) in [(2000, 4096), (5000, 8192), (10_000, 16_384)] {
    expect_safe(edit sizer, input, grant)
  }
}

test "ten jobs on a line are followed, though a hundred small ones all have the same peak" {
  large: List<Job> = List.filled_by(10, j => (1000 * (j + 1), 1500 + 1000 * j))
  var sizer = after(large + List.filled_by(100, j => (1 + j % 10, 512)), doublings(1024, 16_384))
  expect_safe(edit sizer, 3000, 4096)
  expect_safe(edit sizer, 10_000, 16_384)
}
