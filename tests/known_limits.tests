// Pins what the adviser does at some of the known limits in README.md. These aren't the answers
// that a user would hope for, so a change that improves one should change its test and README.md
// too.

import adviser { Adviser, NoSizeFits }

import ./helpers {
  after, doublings, finished, fitted, grant_for, killed, marked, plan_for, ran_out, report_all,
  reported_as, resources, run_of,
}

test "marking reruns of a job that finished keeps that job past the limit" {
  var sizer = Adviser.with_limit(resources(), 2)
  runs = [
    ran_out(1000, 1024),
    marked(finished(1000, 1500)),
    finished(1000, 1400),
    marked(finished(1000, 1600)),
    finished(1000, 1300),
  ]
  report_all(edit sizer, runs)
  expect sizer.runs_of("sweep").map(run => run.usage["memory"].peak) == [1024, 1500, 1600, 1300]
}

// Each job runs out of disk and reports only that, and its retry reports only memory.
fn after_runaways_in_turn(ids: [Text?]) -> Adviser {
  var sizer = Adviser(resources())
  for id in ids {
    of_disk = reported_as("disk", ran_out(1000, 1024, id))
    report_all(edit sizer, [of_disk, marked(ran_out(1000, 16_384, id))])
  }

  sizer
}

test "jobs that don't overlap need ids, if their runs report different resources" {
  var without_ids = after_runaways_in_turn([none, none, none])
  plan = plan_for(edit without_ids, 1000)
  expect plan.grant == 16_384 and plan.retries.is_empty()

  var with_ids = after_runaways_in_turn(["a", "b", "c"])
  expect grant_for(edit with_ids, 1000) fails NoSizeFits {
    resource: "memory",
    largest: 16_384,
    reason: :seen_above(16_384),
  }
}

test "a first job that finished above the ceiling gets somewhat smaller inputs refused too" {
  var sizer = Adviser(resources())
  sizer.report(finished(1000, 9000))
  sizer.set_ceiling("sweep", "memory", 8192)
  for (input, estimate) in [(1000, 9000.0), (999, 8991.0)] {
    expect grant_for(edit sizer, input) fails NoSizeFits {
      resource: "memory",
      largest: 8192,
      reason: :estimated(estimate),
    }
  }

  expect grant_for(edit sizer, 500) == 8192
}

test "after only empty inputs, a retry goes straight to the largest size" {
  var sizer = after(List.filled_by(20, j => finished(0, 500 + j)), doublings(1024, 131_072))
  plan = plan_for(edit sizer, 1000)
  expect plan.grant == 1024 and plan.retries == [131_072]
  expect sizer.retry(ran_out(1000, 1024))["memory"].grant == 131_072
}

test "jobs that were killed early for lack of disk give a low risk for little memory" {
  var sizer = after(List.filled(20, run_of(1000, fitted(8192, 50), disk: killed(1024))))
  plans = sizer.advise("sweep", 1000)
  expect plans["disk"].grant == 2048
  expect plans["memory"].grant == 1024 and plans["memory"].risk < 0.01
}
