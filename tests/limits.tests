// Tests limits on how many jobs of a kind are remembered.

import adviser { Adviser, Amount, Invalid, InvalidLimit, NoSizeFits, Resource, Run }

import ./helpers { after, finished, grant_for, marked, ran_out, report_all, resources }

fn grant_after(limit: Int?, runs: [Run]) -> Amount {
  var sizer = after(runs, limit: limit)
  grant_for(edit sizer, 1000)
}

test "under a limit, advice follows a need that rises or falls" {
  rise = List.filled(200, finished(1000, 3000)) + List.filled(50, finished(1000, 6000))
  expect grant_after(50, rise) == 8192 and grant_after(none, rise) == 4096
  fall = List.filled(200, finished(1000, 6000)) + List.filled(50, finished(1000, 1500))
  expect grant_after(50, fall) == 2048 and grant_after(none, fall) == 8192
}

test "forgetting can bring a refusal back, and end it" {
  runs = [finished(1000, 3000), ran_out(1000, 16_384), ran_out(1000, 16_384), ran_out(1000, 16_384)]
  var sizer = after(runs[..3], limit: 3)
  expect grant_for(edit sizer, 1000) == 16_384
  sizer.report(runs[3])
  expect grant_for(edit sizer, 1000) fails NoSizeFits { reason: :seen_above(16_384), .. }
  expect grant_after(none, runs) == 16_384
  expect sizer.forget("sweep", 2) == 1
  expect grant_for(edit sizer, 1000) == 16_384
}

test "the job whose latest run is oldest goes, with all of its runs" {
  retry = marked(finished(1000, 3000, "a"))
  var sizer = after(
    [ran_out(1000, 2048, "a"), finished(1000, 900, "b"), retry, finished(1000, 900, "c")],
    limit: 2,
  )
  expect sizer.runs_of("sweep") == [ran_out(1000, 2048, "a"), retry, finished(1000, 900, "c")]
  sizer.report(finished(1000, 900, "d"))
  expect sizer.runs_of("sweep") == [finished(1000, 900, "c"), finished(1000, 900, "d")]
}

test "a retry whose job has gone starts a job, and is still marked" {
  retry = marked(finished(1000, 3000, "a"))
  sizer = after(
    [ran_out(1000, 2048, "a"), finished(1000, 900, "b"), finished(1000, 900, "c"), retry],
    limit: 2,
  )
  expect sizer.runs_of("sweep") == [finished(1000, 900, "c"), retry]
}

test "a forgotten run is no floor" {
  var sizer = after([ran_out(2000, 8192)] + List.filled(9, finished(1000, 3000)), limit: 10)
  expect grant_for(edit sizer, 2000) == 16_384
  sizer.report(finished(1000, 3000))
  expect grant_for(edit sizer, 2000) == 8192
}

fn finish_with(other_resource: Text) -> Run {
  var run = finished(1000, 3000)
  run.usage[other_resource] = run.usage["memory"]
  run
}

test "a resource gets no plan once its runs have gone, and a refused report forgets nothing" {
  var sizer = after([finish_with("disk"), finished(1000, 3000)], limit: 2)
  expect sizer.advise("sweep", 1000).keys() == ["memory", "disk"]
  expect sizer.report(finish_with("tape")) fails :unknown_resource("tape")
  expect sizer.runs_of("sweep") == [finish_with("disk"), finished(1000, 3000)]
  sizer.report(finished(1000, 3000))
  expect sizer.advise("sweep", 1000).keys() == ["memory"]
}

test "a kind can have its own limit, and keeps it" {
  sweep = List.filled_by(8, i => finished(1000, 900, "{i}"))
  nightly = List.filled_by(20, i => Run { ..finished(1000, 900, "{i}"), kind: "nightly" })
  var sizer = Adviser.with_limit(resources(), 5)
  sizer.set_limit("nightly", none)
  expect sizer.kinds().is_empty()
  report_all(edit sizer, sweep + nightly[..8])
  expect sizer.kinds() == ["nightly", "sweep"]
  expect sizer.runs_of("nightly") == nightly[..8] and sizer.runs_of("sweep") == sweep[3..]

  for limit in [3, 10] {
    sizer.set_limit("nightly", limit)
    expect sizer.runs_of("nightly") == nightly[5..8] and sizer.runs_of("sweep") == sweep[3..]
  }

  too_low = each(0, -1, Int.min_value())
  expect sizer.set_limit("nightly", too_low) fails InvalidLimit { .. }
  expect Adviser.with_limit(resources(), too_low) fails InvalidLimit { .. }

  expect sizer.forget("nightly") == 3 and sizer.kinds() == ["sweep"]
  report_all(edit sizer, nightly[8..])
  expect sizer.runs_of("nightly") == nightly[10..] and sizer.runs_of("sweep") == sweep[3..]
}

// This builds only while `Adviser` has no other failure, and `Invalid` no other case.
fn without_limits(offered: [Resource]) -> Adviser fails Invalid {
  Adviser(offered) catch mistake {
    match mistake {
      :duplicate_resource(_) | :unknown_resource(_) | :no_usage | :nothing_ran_out => fail mistake
    }
  }
}

test "an adviser with no limit fails only with the four cases of Invalid" {
  expect without_limits(resources()).kinds().is_empty()
}
