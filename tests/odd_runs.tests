// Tests that one or two odd runs don't spoil the plans around them.

import adviser { Adviser, Amount, Plan, Resource, Run, Usage }

const doublings: [Amount; 5] = [1024, 2048, 4096, 8192, 16_384]

fn run_of(input_size: Amount, peak: Amount, ran_out: Bool = false) -> Run {
  memory = Usage { grant: peak, peak, ran_out }
  Run { kind: "nightly", input_size, usage: Map.of_pairs([("memory", memory)]) }
}

fn after(runs: [Run], sizes: [Amount] = doublings) -> Adviser {
  var advice = Adviser([Resource("memory", sizes)])
  for run in runs { advice.report(run) }
  advice
}

fn usual_runs(count: Size = 100) -> List<Run> { List.filled(count, run_of(1000, 3000)) }

fn Adviser.plan_for(edit self, input_size: Amount) -> Plan {
  @advise("nightly", input_size)["memory"]
}

test "one or two odd runs don't send the jobs beyond them to the largest size" {
  odd = [run_of(1001, 3300), run_of(1002, 3600)]
  var advice = after(usual_runs() + odd[..each(1, 2)])
  for plan in [advice.plan_for(1050), advice.retry(run_of(1050, 2048, ran_out: true))["memory"]] {
    expect plan.grant == 4096 and plan.risk < 0.1 and plan.risk_of_no_fit < 0.05
  }
}

test "a run that exits early doesn't starve smaller jobs, or inflate larger ones" {
  var advice = after(usual_runs() + [run_of(999, 50)])
  plan = advice.plan_for(each(990, 1005))
  expect plan.grant == 4096 and plan.risk < 0.1
}

test "one run can show that need rises in proportion" {
  var advice = after(usual_runs() + [run_of(4000, 12_000)])
  expect [1050, 2500, 4000].map(input => advice.plan_for(input).grant) == [4096, 8192, 16_384]
}

test "a steep rise that many runs show is followed" {
  var advice = after(List.filled_by(each(8, 12, 30), i => run_of(1000 + i, 1000 + 100 * i)))
  expect advice.plan_for(1050).grant == 8192
}
