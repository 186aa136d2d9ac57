// Tests forgetting on request, and what forgetting means for advice.

import adviser { Adviser, NoRuns, NoSizeFits }

import ./helpers { finished, grant_for, marked, ran_out, report_all, reported_as, resources }

test "forgetting all but the latest jobs follows a change, and forgetting all starts afresh" {
  var sizer = Adviser(resources())
  report_all(
    edit sizer,
    List.filled(200, finished(1000, 3000)) + List.filled(5, finished(1000, 6000)),
  )
  expect grant_for(edit sizer, 1000) == 4096
  expect sizer.forget("sweep", 5) == 200
  expect grant_for(edit sizer, 1000) == 8192
  expect sizer.forget("sweep", 9) == 0
  expect sizer.forget("sweep") == 5
  expect sizer.advise("sweep", 1000) fails NoRuns { kind: "sweep" }
  expect sizer.kinds().is_empty() and sizer.runs_of("sweep").is_empty()
  expect sizer.retry(ran_out(1000, 4096))["memory"].grant == 8192
}

test "an unknown kind has nothing to forget, and other kinds keep their jobs" {
  var sizer = Adviser(resources())
  sizer.report(finished(1000, 900))
  expect sizer.forget("nightly") == 0
  expect sizer.kinds() == ["sweep"] and sizer.runs_of("sweep") == [finished(1000, 900)]
}

test "a job is as recent as its latest run, and goes with all of its runs" {
  var sizer = Adviser(resources())
  retry = marked(finished(1000, 3000, "a"))
  report_all(edit sizer, [
    ran_out(1000, 2048, "a"),
    finished(1000, 900, "b"),
    retry,
    finished(1000, 900, "c"),
  ])
  expect sizer.forget("sweep", 2) == 1
  expect sizer.runs_of("sweep") == [ran_out(1000, 2048, "a"), retry, finished(1000, 900, "c")]
  expect sizer.forget("sweep", 1) == 1
  expect sizer.runs_of("sweep") == [finished(1000, 900, "c")]
}

test "a retry joins a job whichever resources they reported" {
  var sizer = Adviser(resources())
  of_disk = reported_as("disk", ran_out(1000, 2048))
  report_all(edit sizer, [of_disk, marked(finished(1000, 900))])
  expect sizer.forget("sweep") == 1
}

test "a forgotten runaway doesn't count, and a retry still goes by its own run" {
  var sizer = Adviser(resources())
  report_all(edit sizer, List.filled(3, ran_out(1000, 16_384)) + [finished(999, 900)])
  expect grant_for(edit sizer, 1000) fails NoSizeFits { reason: :seen_above(16_384), .. }
  sizer.forget("sweep", 1)
  expect grant_for(edit sizer, 1000) < 16_384
  expect sizer.retry(ran_out(1000, 16_384)) fails NoSizeFits { reason: :seen_above(16_384), .. }
}

// Without ids, the retry is of the second job, but only confirms the bound of the first.
test "a retry that took the place of a forgotten job in the fit is fitted as a job of its own" {
  var sizer = Adviser(resources()), fresh = Adviser(resources())
  report_all(edit sizer, [
    ran_out(1000, 1024),
    ran_out(1000, 4096),
    marked(finished(1000, 3000)),
    finished(1000, 2000),
  ])
  _ = grant_for(edit sizer, 1000)
  expect sizer.forget("sweep", 2) == 1
  report_all(edit fresh, [ran_out(1000, 4096), marked(finished(1000, 3000)), finished(1000, 2000)])
  expect sizer.advise("sweep", 1000) == fresh.advise("sweep", 1000)
}
