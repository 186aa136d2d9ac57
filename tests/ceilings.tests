// Tests giving a kind a ceiling for a resource, changing it and taking it away, and what becomes of
// jobs that need more.

import adviser {
  Adviser, Amount, Invalid, InvalidCeiling, NoRuns, NoSizeFits, Plan, Resource, Run, Usage,
}

import ./helpers {
  after, finished, fitted, grant_for, plan_for, ran_out, report_all, resources, run_of,
}

fn after_fifty(peak: Amount) -> Adviser { after(List.filled(50, finished(1000, peak))) }

fn tries(plan: Plan) -> List<Amount> { [plan.grant] + plan.retries }

test "a ceiling ends the ladder, and can be changed and taken away" {
  var sizer = after_fifty(3000)
  at_first = plan_for(edit sizer, 1000)
  expect tries(at_first) == [4096, 8192, 16_384]
  sizer.set_ceiling("sweep", "memory", 8192)
  expect tries(plan_for(edit sizer, 1000)) == [4096, 8192]
  sizer.set_ceiling("sweep", "memory", 4096)
  plan = plan_for(edit sizer, 1000)
  expect tries(plan) == [4096] and plan.risk_of_no_fit == plan.risk and plan.risk == at_first.risk
  sizer.set_ceiling("sweep", "memory", none)
  expect plan_for(edit sizer, 1000) == at_first
}

test "a ceiling needn't be a size, and one at or above the largest changes nothing" {
  (ceiling, same_as): (Int, Int?) =
    each((10_000, 8192), (16_383, 8192), (16_384, none), (1_000_000, none))
  var sizer = after_fifty(3000), other = after_fifty(3000)
  sizer.set_ceiling("sweep", "memory", ceiling)
  other.set_ceiling("sweep", "memory", same_as)
  expect plan_for(edit sizer, 1000) == plan_for(edit other, 1000)
}

test "a retry stays within the ceiling, even if the kind has no runs" {
  var sizer = Adviser(resources())
  sizer.set_ceiling("sweep", "memory", 8192)
  report_all(edit sizer, List.filled(each(50, 0), finished(1000, 1500)))
  expect tries(sizer.retry(ran_out(1000, 2048))["memory"]) == [4096, 8192]
}

test "a ceiling is for one kind and one resource" {
  var sizer = Adviser(resources())
  for kind in ["small", "big"] {
    run = Run { ..run_of(1000, fitted(16_384, 3000), disk: fitted(16_384, 3000)), kind }
    report_all(edit sizer, List.filled(50, run))
  }

  sizer.set_ceiling("small", "memory", 8192)
  small = sizer.advise("small", 1000)
  big = sizer.advise("big", 1000)
  expect tries(small["memory"]) == [4096, 8192]
  for plan in [small["disk"], big["memory"], big["disk"]] {
    expect tries(plan) == [4096, 8192, 16_384]
  }
}

test "a ceiling can come before the first run, and outlasts forgetting" {
  var sizer = Adviser(resources())
  sizer.set_ceiling("sweep", "memory", 4096)
  runs = List.filled(50, finished(1000, 1500))
  for _ in 0..2 {
    expect sizer.kinds().is_empty()
    expect plan_for(edit sizer, 1000) fails NoRuns { kind: "sweep" }
    report_all(edit sizer, runs)
    expect tries(plan_for(edit sizer, 1000)) == [2048, 4096]
    expect sizer.runs_of("sweep") == runs
    expect sizer.forget("sweep") == 50
  }
}

test "a ceiling below the smallest size, or for an unknown resource, changes nothing" {
  var sizer = after_fifty(900)
  sizer.set_ceiling("sweep", "memory", 4096)
  expect sizer.set_ceiling("sweep", "memory", 1023) fails InvalidCeiling {
    resource: "memory",
    ceiling: 1023,
    smallest: 1024,
  }

  expect sizer.set_ceiling("sweep", "memory", -1) fails InvalidCeiling { .. }
  expect sizer.set_ceiling("sweep", "gpu", 2048) fails Invalid.unknown_resource("gpu")
  expect sizer.set_ceiling("sweep", "gpu", none) fails Invalid.unknown_resource("gpu")
  expect tries(plan_for(edit sizer, 1000)) == [1024, 2048, 4096]
  sizer.set_ceiling("sweep", "memory", 1024)
  expect tries(plan_for(edit sizer, 1000)) == [1024]
}

test "a refused ceiling says what it should have been" {
  expect "{InvalidCeiling { resource: "memory", ceiling: 1023, smallest: 1024 }}"
    == "a ceiling for memory must be at least its smallest size, 1024, and not 1023"
}

test "a run that ran out of the largest size within the ceiling, or more, gets no retry" {
  var sizer = Adviser(resources())
  report_all(edit sizer, List.filled(each(50, 0), finished(1000, 1500)))
  sizer.set_ceiling("sweep", "memory", 5000)
  grant = each(4096, 4500, 8192)
  expect sizer.retry(ran_out(1000, grant)) fails NoSizeFits {
    resource: "memory",
    largest: 4096,
    reason: :seen_above(grant),
  }
}

test "a retry brings what didn't run out down to the ceiling, unless its peak was above that" {
  var sizer = Adviser(resources())
  sizer.set_ceiling("sweep", "disk", 4096)
  var run = ran_out(1000, 1024)
  run.usage["disk"] = Usage { grant: 16_384, peak: 4096, ran_out: false }
  expect tries(sizer.retry(run)["disk"]) == [4096]
  run.usage["disk"].peak = 4097
  expect sizer.retry(run) fails NoSizeFits { resource: "disk", largest: 4096, .. }
}

test "jobs that needed more than the ceiling are runaways, until it's raised" {
  var sizer = Adviser(resources())
  report_all(edit sizer, List.filled(50, finished(999, 1500)))
  sizer.set_ceiling("sweep", "memory", 4096)
  too_large = ran_out(1000, each(4096, 8192))
  for runaways in 1..=2 {
    sizer.report(too_large)
    plan = plan_for(edit sizer, 1000)
    expect tries(plan) == [4096]
    expect plan.risk >= plan.risk_of_no_fit >= F64(runaways) / F64(51 + runaways)
  }

  sizer.report(too_large)
  expect plan_for(edit sizer, 1000) fails NoSizeFits { largest: 4096, reason: :seen_above(_), .. }
  sizer.set_ceiling("sweep", "memory", 16_384)
  expect plan_for(edit sizer, 1000).grant > too_large.usage["memory"].grant
}

test "a kind whose jobs all finished above the ceiling is refused" {
  var sizer = after_fifty(3000)
  sizer.set_ceiling("sweep", "memory", 4095)
  expect plan_for(edit sizer, 1000) fails NoSizeFits {
    largest: 2048,
    reason: :seen_above(2999),
    ..,
  }
}

test "a job is refused on an estimate above the ceiling, and can be overruled within it" {
  var sizer = Adviser(resources())
  for input_size in 1..=50 { sizer.report(finished(input_size, 10 * input_size)) }
  sizer.set_ceiling("sweep", "memory", 5000)
  expect plan_for(edit sizer, 1000) fails NoSizeFits { largest: 4096, reason: :estimated(_), .. }
  sizer.report(finished(1000, 4000))
  expect tries(plan_for(edit sizer, 1000)) == [4096]
}

test "the ladder is chosen afresh under a ceiling, and not just cut short" {
  // Trying 60 first costs 60 on half of the jobs, and on the rest saves 140 against 200, but only
  // 30 against 90.
  var sizer = Adviser([Resource("memory", [60, 90, 200])])
  for job in 0..100 {
    sizer.report(finished(1000, if job % 2 == 0 { 60 } else { 100 }))
  }

  expect tries(plan_for(edit sizer, 1000)) == [60, 200]
  sizer.set_ceiling("sweep", "memory", 90)
  expect tries(plan_for(edit sizer, 1000)) == [90]
  expect plan_for(edit sizer, 1000).risk_of_no_fit.is_near(0.5, 0.01)
}

test "jobs that all finished above the ceiling don't stop each other from counting" {
  var sizer = Adviser(resources())
  for j in 0..1000 { sizer.report(finished(1 + j, 2900 + 37 * j % 200)) }

  for j in 0..20 { sizer.report(finished(1200, 10_000 + j)) }
  sizer.set_ceiling("sweep", "memory", 8192)
  expect grant_for(edit sizer, 1200) fails NoSizeFits {
    largest: 8192,
    reason: :seen_above(10_018),
    ..,
  }

  expect grant_for(edit sizer, 500) == 4096
  sizer.set_ceiling("sweep", "memory", none)
  expect grant_for(edit sizer, 1200) == 16_384
  sizer.set_ceiling("sweep", "memory", 8192)
  sizer.report(finished(1200, 8000))
  plan = plan_for(edit sizer, 1200)
  expect plan.grant == 8192 and plan.risk_of_no_fit.is_near(20.0 / 21.0, 0.1)
}
