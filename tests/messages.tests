// Tests how failures read.

import adviser { Adviser, Run }

import ./helpers { finished, reported_as, resources }

// Returns none if the call succeeds.
fn message_of<E: Shown>(call: fn(edit Adviser) fails E) -> Text? {
  var sizer = Adviser(resources())
  call(edit sizer) catch failure { return "{failure}" }
  none
}

test "advice for a kind with no runs names the kind" {
  expect message_of(sizer => { _ = sizer.advise("sort", 1000) })
    == "no runs of sort have been reported"
}

test "a refused limit says what it should have been" {
  expect message_of(sizer => sizer.set_limit("sweep", 0))
    == "a limit must be at least 1 job, and not 0"
}

test "a refused report says what's wrong with the run" {
  of_gpu = reported_as("gpu", finished(1000, 900))
  expect message_of(sizer => sizer.report(of_gpu)) == "no resource is named gpu"
  expect message_of(sizer => sizer.report(Run { ..finished(1000, 900), usage: Map() }))
    == "the run gives no resource's usage"
}

test "a retry of a run that finished says that it needs none" {
  expect message_of(sizer => { _ = sizer.retry(finished(1000, 900)) })
    == "the run needs no retry, since nothing ran out"
}
