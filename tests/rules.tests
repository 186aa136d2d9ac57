// Tries the package's rules on generated reports, from the tiniest amounts to the largest.

import random

import adviser { Adviser, Amount, NoSizeFits, Plan, Resource, Run, Usage }

import ./helpers { run_of }

data Report { input_size: Amount, memory: Usage, disk: Usage, is_retry: Bool }

fn Report.run(self) -> Run {
  Run { ..run_of(@input_size, @memory, @disk), is_retry: @is_retry }
}

data Setup { size: Amount, other_sizes: List<Amount>, lost_percent: Amount, penalty: Amount }

fn Setup.sizes(self) -> List<Amount> { [@size] + @other_sizes }

fn Setup.after(self, reports: [Report]) -> Adviser {
  var advice =
    Adviser(["memory", "disk"].map(name => Resource(name, @sizes(), @lost_percent, @penalty)))
  for report in reports { advice.report(report.run()) }
  advice
}

fn Setup.expect_sound(self, plan: Plan) {
  rungs = [plan.grant] + plan.retries
  expect rungs.all(size => @sizes().has(size)) and rungs.last() == @sizes().max()
  for i in 1..rungs.size { expect rungs[i - 1] < rungs[i] }
  expect 0.0 < plan.risk_of_no_fit <= plan.risk <= 1.0
}

// Returns the least that the run showed its job to need of a resource. It may not fit in an Int.
fn Report.least_need(self, name: Str) -> i128 {
  usage = @run().usage[name]
  max(i128(usage.peak), if usage.ran_out { i128(usage.grant) + 1 } else { 0 })
}

// A refusal needs grounds in the reports, or for a retry in the job's `own` run.
fn Setup.expect_grounds(self, refusal: NoSizeFits, reports: [Report], input: Amount, own: Report?) {
  name = refusal.resource
  largest = @sizes().max() else panic("there is a size")
  expect refusal.largest == largest
  match refusal.reason {
    :seen_above(amount) => {
      runaways = reports.count(run => run.input_size <= input and run.least_need(name) > largest)
      expect amount >= largest
      expect runaways >= 3 or (own is some(run) and run.least_need(name) > largest)
    }
    :estimated(need) => {
      finishes = reports.filter(run => not run.memory.ran_out and not run.disk.ran_out)
      expect need.is_finite() and need > F64(largest) and not finishes.is_empty()
      expect finishes.all(run => run.input_size < input or run.least_need(name) > largest)
    }
  }
}

test "advice is a rising ladder of allowed sizes" (
  setup: Setup,
  first: Report,
  rest: List<Report>,
  input_size: Amount,
) {
  var advice = setup.after([first] + rest)
  plans = advice.advise("sweep", input_size) catch NoSizeFits(refusal) {
    setup.expect_grounds(refusal, [first] + rest, input_size, none)
    return
  }

  expect plans.size == 2
  for _, plan in plans { setup.expect_sound(plan) }
}

// It takes twenty finished runs for peers or an end to have a say. These repeat a few reports in
// uneven numbers, and nudge their amounts.
test "advice and retries are sound among crowds of like runs" (
  setup: Setup,
  first: Report,
  rest: List<Report>,
  seed: u32,
) {
  set_time_limit(120s)
  var rng = random.new(seed), reports = List<Report>()
  models = [first] + rest.first_items(4)
  for model in models {
    for _ in 0..[3, 25, 120][rng.below(3)] {
      peak = max(model.memory.peak - rng.below(3), 0)
      memory = Usage { ..model.memory, peak, ran_out: rng.chance(0.1) }
      input_size = max(model.input_size - rng.below(3), 0)
      reports.push(Report { ..model, input_size, memory, disk: memory })
    }
  }

  var advice = setup.after(reports)
  for model in models {
    failed = Report { ..model, memory: Usage { ..model.memory, ran_out: true } }
    own: Report? = if rng.chance(0.5) { failed } else { none }
    plans = (if own is none {
      advice.advise("sweep", model.input_size)
    } else {
      advice.retry(failed.run())
    }) catch NoSizeFits(refusal) {
      setup.expect_grounds(refusal, reports, model.input_size, own)
      continue
    }

    for _, plan in plans { setup.expect_sound(plan) }
  }
}

test "a retry is larger in what ran out" (setup: Setup, reports: List<Report>, last: Report) {
  var advice = setup.after(reports)
  failed = Report { ..last, memory: Usage { ..last.memory, ran_out: true } }
  plans = advice.retry(failed.run()) catch NoSizeFits(refusal) {
    setup.expect_grounds(refusal, reports, failed.input_size, failed)
    return
  }

  expect plans["memory"].grant > failed.memory.grant
  for _, plan in plans { setup.expect_sound(plan) }
}

test "while every run has run out, the only refusal is for lack of a larger size" (
  setup: Setup,
  limits: List<(Amount, Amount)>,
  input_size: Amount,
  limit: Amount,
) {
  runs = limits + [(input_size, limit)]
  var advice = setup.after(runs.map(((input, grant)) => {
    usage = Usage { grant, peak: 0, ran_out: true }
    Report { input_size: input, memory: usage, disk: usage, is_retry: false }
  }))

  highest = runs.filter(run => run.0 <= input_size).map(run => run.1).max() else panic("one is")
  largest = setup.sizes().max() else panic("there is a size")
  if largest > highest {
    expect advice.advise("sweep", input_size)["memory"].grant > highest
  } else if runs.count(run => run.0 <= input_size and run.1 >= largest) < 3 {
    expect advice.advise("sweep", input_size)["memory"].grant == largest
  } else {
    expect advice.advise("sweep", input_size) fails NoSizeFits { .. }
  }
}

// A stale fit would show as a difference between the two.
test "asking for advice doesn't change later advice" (
  reports: List<(u8, u8, Bool)>,
  input_size: u8,
) {
  setup = Setup {
    size: 100_000,
    other_sizes: List.filled_by(40, i => Amount(8 * i)),
    lost_percent: 100,
    penalty: 0,
  }

  var asked = setup.after([]), quiet = setup.after([])
  for (input, peak, ran_out) in reports {
    usage = Usage { grant: peak, peak, ran_out }
    run = Report { input_size: input, memory: usage, disk: usage, is_retry: false }.run()
    asked.report(run)
    quiet.report(run)
    _ = asked.advise("sweep", input)
  }

  if not reports.is_empty() {
    expect asked.advise("sweep", input_size) == quiet.advise("sweep", input_size)
  }
}
