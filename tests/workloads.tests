// Follows the adviser's advice through whole workloads, as a scheduler would, and compares the
// waste with that of a planner who knows each workload's true distribution.

import random

import adviser { Adviser, Amount, Resource, Run }

import ./helpers { plan_for, run_of, used }
import ./ideal { ideal_plan }

// `allowance` is how many times the ideal waste the adviser may incur, once it has seen 60 jobs.
table Workload | allowance: F64 {
  level        | 1.2
  linear       | 1.2
  proportional | 1.2
  square       | 1.2
  square_root  | 1.4
  growing      | 1.2
  long_tail    | 1.4
  two_modes    | 3.0
}

// Returns the job's 20 equally likely needs.
fn Workload.needs(self, input: Int) -> List<Int> {
  List.filled_by(20, i => match self {
    :level => 3000 + 50 * i
    :linear => 1000 + 10 * input + 50 * i
    :proportional => (200 + 20 * input) * (80 + 2 * i) / 100
    :square | :growing => (300 + input * input / 50) * (90 + i) / 100
    :square_root => (300 + 300 * input.isqrt()) * (90 + i) / 100
    :long_tail => (300 + 3 * input) * 20 / (22 - i)
    :two_modes => (500 + 3 * input) * (90 + i) / 100 * (if i < 18 { 1 } else { 8 })
  })
}

// Runs a job until it finishes, reports each try, and returns what they wasted.
fn run_job(edit advice: Adviser, input_size: Amount, need: Amount, first_grant: Amount) -> Int {
  var grant = first_grant, waste = 0
  loop {
    run = Run { ..run_of(input_size, used(grant, need)), is_retry: grant != first_grant }
    advice.report(run)
    if not run.ran_out() { return waste + grant - need }
    waste += grant
    grant = advice.retry(run)["memory"].grant
  }
}

test "following the advice wastes little more than the ideal, and no job that fits is refused" {
  set_time_limit(120s)
  workload = each(Workload.all)
  var waste = 0, ideal_waste = 0.0, failures = 0, expected_failures = 0.0
  for seed in 0..3 {
    var rng = random.new(seed)
    var advice = Adviser([Resource("memory", List.filled_by(160, i => Amount(256 * (i + 1))))])
    for job in 0..200 {
      // In a growing workload, every input is larger than any before it.
      input = if workload is :growing { 100 + 4 * job } else { rng.below(1000) }
      needs = workload.needs(input)
      need = needs[rng.below(needs.size)]
      if job == 0 {
        _ = run_job(edit advice, input, need, 1024)
        continue
      }

      plan = plan_for(edit advice, input)
      wasted = run_job(edit advice, input, need, plan.grant)
      if job < 60 { continue }
      waste += wasted
      ideal_waste += ideal_plan(needs, each => each.round_up(256)).waste
      expected_failures += plan.risk
      if need > plan.grant { failures += 1 }
    }
  }

  expect F64(waste) <= workload.allowance * ideal_waste

  // The risks that it quotes are about right too. There were 420 first tries.
  expect F64(failures).is_near(expected_failures, 0.07 * 420.0)
}
