// Tests giving a kind a ceiling for a resource, changing it and taking it away.

import adviser { Adviser, Amount, Invalid, InvalidCeiling, NoRuns, Plan, Run }

import ./sweeps { finish, report_all, resources, stop }

fn after_fifty(peak: Amount) -> Adviser {
  var sizer = Adviser(resources())
  report_all(edit sizer, List.filled(50, finish(peak)))
  sizer
}

fn Adviser.plan(edit self) -> Plan { @advise("sweep", 1000)["memory"] }

fn tries(plan: Plan) -> List<Amount> { [plan.grant] + plan.retries }

test "a ceiling ends the ladder, and can be changed and taken away" {
  var sizer = after_fifty(3000)
  at_first = sizer.plan()
  expect tries(at_first) == [4096, 8192, 16_384]
  sizer.set_ceiling("sweep", "memory", 8192)
  expect tries(sizer.plan()) == [4096, 8192]
  sizer.set_ceiling("sweep", "memory", 4096)
  plan = sizer.plan()
  expect tries(plan) == [4096] and plan.risk_of_no_fit == plan.risk and plan.risk == at_first.risk
  sizer.set_ceiling("sweep", "memory", none)
  expect sizer.plan() == at_first
}

test "a ceiling needn't be a size, and one at or above the largest changes nothing" {
  (ceiling, same_as): (Int, Int?) =
    each((10_000, 8192), (16_383, 8192), (16_384, none), (1_000_000, none))
  var sizer = after_fifty(3000), other = after_fifty(3000)
  sizer.set_ceiling("sweep", "memory", ceiling)
  other.set_ceiling("sweep", "memory", same_as)
  expect sizer.plan() == other.plan()
}

test "a retry stays within the ceiling, even if the kind has no runs" {
  var sizer = Adviser(resources())
  sizer.set_ceiling("sweep", "memory", 8192)
  report_all(edit sizer, List.filled(each(50, 0), finish(1500)))
  expect tries(sizer.retry(stop(2048))["memory"]) == [4096, 8192]
}

test "a ceiling is for one kind and one resource" {
  var sizer = Adviser(resources())
  used = finish(3000).usage["memory"]
  for kind in ["small", "big"] {
    run = Run { kind, input_size: 1000, usage: Map.of_pairs([("memory", used), ("disk", used)]) }
    report_all(edit sizer, List.filled(50, run))
  }

  sizer.set_ceiling("small", "memory", 8192)
  small = sizer.advise("small", 1000)
  big = sizer.advise("big", 1000)
  expect tries(small["memory"]) == [4096, 8192]
  for plan in [small["disk"], big["memory"], big["disk"]] {
    expect tries(plan) == [4096, 8192, 16_384]
  }
}

test "a ceiling can come before the first run, and outlasts forgetting" {
  var sizer = Adviser(resources())
  sizer.set_ceiling("sweep", "memory", 4096)
  runs = List.filled(50, finish(1500))
  for _ in 0..2 {
    expect sizer.kinds().is_empty()
    expect sizer.plan() fails NoRuns { kind: "sweep" }
    report_all(edit sizer, runs)
    expect tries(sizer.plan()) == [2048, 4096]
    expect sizer.runs_of("sweep") == runs
    expect sizer.forget("sweep") == 50
  }
}

test "a ceiling below the smallest size, or for an unknown resource, changes nothing" {
  var sizer = after_fifty(900)
  sizer.set_ceiling("sweep", "memory", 4096)
  expect sizer.set_ceiling("sweep", "memory", 1023) fails InvalidCeiling {
    resource: "memory",
    ceiling: 1023,
    smallest: 1024,
  }

  expect sizer.set_ceiling("sweep", "memory", -1) fails InvalidCeiling { .. }
  expect sizer.set_ceiling("sweep", "gpu", 2048) fails Invalid.unknown_resource("gpu")
  expect sizer.set_ceiling("sweep", "gpu", none) fails Invalid.unknown_resource("gpu")
  expect tries(sizer.plan()) == [1024, 2048, 4096]
  sizer.set_ceiling("sweep", "memory", 1024)
  expect tries(sizer.plan()) == [1024]
}

test "a refused ceiling says what it should have been" {
  expect "{InvalidCeiling { resource: "memory", ceiling: 1023, smallest: 1024 }}"
    == "a ceiling for memory must be at least its smallest size, 1024, and not 1023"
}
