// A runaway is a job that needed more than the largest size. These test what it means for others.

import adviser { Adviser, Amount, NoSizeFits, Plan, Resource, Run, Usage }

import ./helpers {
  finished, fitted, grant_for, largest, marked, plan_for, ran_out, reported_as, resources, run_of,
  usual_sizes,
}

// Inputs 1 to 100 finish, and then a job with each of these inputs runs out of the largest size.
fn hundred_runs_then(runaways: [Amount]) -> Adviser {
  var advice = Adviser(resources())
  for input in 1..=100 { advice.report(finished(input, 1000 + 5 * input)) }
  for input in runaways { advice.report(ran_out(input, largest)) }
  advice
}

fn is_largest_alone(plan: Plan) -> Bool { plan.grant == largest and plan.retries.is_empty() }

test "after one runaway, later jobs get the largest size, and will probably fit" {
  var advice = hundred_runs_then([101])
  plan = plan_for(edit advice, each(101, 102, 150))
  expect is_largest_alone(plan) and plan.risk_of_no_fit < 0.5
  expect grant_for(edit advice, 100) == 2048
}

test "a runaway gets no retry, but another job does" {
  var advice = hundred_runs_then([101])
  expect advice.retry(ran_out(101, largest)) fails NoSizeFits { reason: :seen_above(16_384), .. }
  expect is_largest_alone(advice.retry(ran_out(102, 1024))["memory"])
}

test "a job that finishes brings the advice back down" {
  var advice = hundred_runs_then([101])
  advice.report(finished(102, 1510))
  expect grant_for(edit advice, 103) == 2048
}

test "three runaways refuse jobs with as large an input, until one finishes" {
  var advice = hundred_runs_then([101, 102, 103])
  expect plan_for(edit advice, each(103, 104)) fails NoSizeFits { reason: :seen_above(16_384), .. }
  expect is_largest_alone(plan_for(edit advice, 102))
  expect grant_for(edit advice, 100) == 2048
  advice.report(finished(104, 1520))
  expect grant_for(edit advice, 105) == 2048
}

test "a runaway and its marked retries are one job" {
  var advice = hundred_runs_then([101])
  for _ in 0..2 { advice.report(marked(ran_out(101, largest))) }
  expect is_largest_alone(plan_for(edit advice, 102))
}

test "when every fiftieth job leaks, all the others finish" {
  set_time_limit(120s)
  var advice = Adviser(resources()), finishes = 0, refused_retries = 0
  for input in 101..=500 {
    leaks = input % 50 == 0
    need = 1000 + 5 * input
    var grant: Amount = if input == 101 { 2048 } else { grant_for(edit advice, input) }
    var is_retry = false
    loop {
      if not leaks and need <= grant {
        advice.report(Run { ..run_of(input, fitted(grant, need)), is_retry })
        finishes += 1
        break
      }

      run = Run { ..ran_out(input, grant), is_retry }
      advice.report(run)
      is_retry = true
      grant = advice.retry(run)["memory"].grant catch NoSizeFits(_) {
        expect leaks and grant == largest
        refused_retries += 1
        break
      }
    }
  }

  expect finishes == 392 and refused_retries == 8
}

test "three jobs with the same input are three runaways" {
  var advice = Adviser(resources())
  for _ in 0..2 {
    advice.report(ran_out(10, largest))
    expect is_largest_alone(plan_for(edit advice, 10))
  }

  advice.report(ran_out(10, largest))
  expect plan_for(edit advice, 10) fails NoSizeFits { reason: :seen_above(16_384), .. }
}

test "a job that's far too large is refused on an estimate" {
  var advice = hundred_runs_then(List.filled(each(0, 1, 2), 101))
  expect plan_for(edit advice, 4000) fails NoSizeFits { reason: :estimated(_), .. }
}

test "a runaway's climb through the smaller sizes doesn't raise the next job's risk" {
  var climbed = hundred_runs_then([]), direct = hundred_runs_then([101])
  for grant in usual_sizes {
    climbed.report(Run { ..ran_out(101, grant), is_retry: grant != usual_sizes[0] })
  }

  expect plan_for(edit climbed, 102) == plan_for(edit direct, 102)
  expect climbed.retry(ran_out(102, 1024)) == direct.retry(ran_out(102, 1024))

  // That's the one runaway in 101 jobs, and the chance of a new record.
  expect plan_for(edit climbed, 102).risk_of_no_fit.is_near(2.0 / 102.0, 0.001)
}

test "a runaway is one job even if each retry peaks lower" {
  var advice = hundred_runs_then([])
  for at, peak in [19_000, 18_000, 17_000] {
    run = run_of(101, Usage { grant: largest, peak, ran_out: true })
    advice.report(Run { ..run, is_retry: at > 0 })
  }

  expect is_largest_alone(plan_for(edit advice, 102))
}

test "a refused retry doesn't quote a lone runaway's need" {
  var advice = hundred_runs_then([])
  advice.report(ran_out(101, 50_000))
  expect advice.retry(ran_out(102, largest)) fails NoSizeFits { reason: :seen_above(16_384), .. }
}

test "a runaway shows in the next job's risk, though the fit could pass through it" {
  var advice = Adviser(resources())
  for _ in 0..100 { advice.report(finished(1000, 3000)) }
  advice.report(ran_out(1001, largest))
  for plan in [plan_for(edit advice, 1001), advice.retry(ran_out(1001, 2048))["memory"]] {
    expect is_largest_alone(plan) and plan.risk >= plan.risk_of_no_fit >= 1.0 / 102.0
  }
}

test "two runaways among three jobs make the risk at least a half" {
  var advice = Adviser(resources())
  advice.report(finished(1, 1005))
  for input in [2, 3] { advice.report(ran_out(input, largest)) }
  for plan in [plan_for(edit advice, 4), advice.retry(ran_out(4, 512))["memory"]] {
    expect is_largest_alone(plan) and plan.risk >= plan.risk_of_no_fit >= 0.5
  }
}

test "the runaways' share is of the jobs that reported the resource, and not of their runs" {
  var advice = Adviser([Resource("memory", usual_sizes), Resource("disk", [10])])
  advice.report(reported_as("disk", finished(4, 5)))
  advice.report(Run { ..finished(1, 1005), kind: "weekly" })
  advice.report(finished(1, 1005))
  for input in [2, 3] {
    // The retry doesn't confirm the first limit, so both runs stay in the fit.
    advice.report(ran_out(input, 17_000))
    advice.report(marked(ran_out(input, largest)))
  }

  expect plan_for(edit advice, 2).risk_of_no_fit == 0.25
    and plan_for(edit advice, 4).risk_of_no_fit == 0.5
}
