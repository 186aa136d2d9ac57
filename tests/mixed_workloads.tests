// Follows the advice through workloads that have two resources, or jobs that never fit. A planner
// who knows the true distributions runs the same jobs, and their waste is compared.

import random

import adviser { Adviser, Amount, Invalid, NoRuns, NoSizeFits, Resource, Run, Usage }

import ./ideal { ideal_plan }

// Each resource's sizes are the multiples of its step, up to 40 of them.
table Part | step: Amount {
  memory   | 512
  disk     | 100
}

const steps = 40

fn Part.largest(self) -> Amount { steps * @step }

fn Part.resource(self) -> Resource {
  Resource(@name, List.filled_by(steps, i => Amount(@step * (i + 1))))
}

// `allowance` is how many times the ideal waste of each resource the adviser may incur, once it has
// seen 60 jobs. A workload uses the first `parts` resources.
table Workload  | parts: Size | allowance: F64 {
  two_resources | 2           | 1.2
  rare_disk     | 2           | 2.0
  leaks         | 1           | 1.2
  huge_inputs   | 1           | 1.2
  disk_leaks    | 2           | 1.4
}

// Returns the job's 20 equally likely needs. Its needs of the two resources are independent.
fn Workload.needs(self, part: Part, input: Int) -> List<Int> {
  List.filled_by(20, i => match part {
    :memory => if self is :leaks and i == 19 { 1_000_000 } else { 1000 + 10 * input + 50 * i }
    :disk => if self is :disk_leaks and i == 19 {
      1_000_000
    } else if self is :rare_disk and i >= 18 {
      2000 + input
    } else {
      (200 + input) * (80 + 2 * i) / 100
    }
  })
}

// A huge input needs at least twice the largest size.
fn Workload.draw_input(self, edit rng: random.Rng) -> Amount {
  if self is :huge_inputs and rng.chance(0.1) { 4000 + rng.below(4000) } else { rng.below(1000) }
}

// Returns the first rung of the cheapest ladder for these equally likely needs, which starts at
// `least` or above. If none fits, there's no rung. Otherwise it ends at the largest size.
fn ideal_grant(part: Part, needs: [Int], least: Int) -> Amount? {
  if least > part.largest() { return none }
  ideal_plan(needs, need => min(max(need, least).round_up(part.step), part.largest())).grant
}

data Job { input: Amount, needs: List<Int> }

fn Job.fits(self) -> Bool {
  every at, need in @needs { need <= Part.all[at].largest() }
}

fn Job.run(self, grants: [Amount], is_retry: Bool) -> Run {
  var usage = Map<Text, Usage>()
  for at, need in @needs {
    grant = grants[at]
    usage[Part.all[at].name] = Usage { grant, peak: min(need, grant), ran_out: need > grant }
  }

  Run { kind: "job", input_size: @input, usage, is_retry }
}

// `waste` is by resource. A run that fails wastes its whole grant of both.
data Outcome { waste: List<Int>, tries: Int = 0, has_finished: Bool = false }

// `next` is given the run that failed, if any, and returns the next grants or else gives up.
fn Job.follow(self, next: fn(Run?) -> List<Amount>?) -> Outcome {
  var outcome = Outcome { waste: @needs.map(_ => 0) }, last: Run? = none
  while next(last) is some(grants) {
    run = @run(grants, outcome.tries > 0)
    outcome.tries += 1
    outcome.has_finished = not run.ran_out()
    for at, need in @needs {
      outcome.waste[at] += if outcome.has_finished { grants[at] - need } else { grants[at] }
    }

    last = run
  }

  outcome
}

// The ideal planner keeps the adviser's rules: it plans each resource alone, never lowers a grant,
// and runs any job that has a chance. It learns nothing from a stopped run's other peaks.
fn Workload.ideal_grants(self, input: Amount, last: Run?) -> List<Amount>? {
  if last is some(run) and not run.ran_out() { return none }
  var grants = List<Amount>()
  for part in Part.all[..@parts] {
    needs = @needs(part, input)
    if last is some(run) {
      usage = run.usage[part.name]
      if usage.ran_out {
        grants.push(
          try ideal_grant(part, needs.filter(need => need > usage.grant), usage.grant + 1)
        )
      } else {
        grants.push(usage.grant)
      }
    } else {
      if needs.all(need => need > part.largest()) { return none }
      grants.push(try ideal_grant(part, needs, 0))
    }
  }

  grants
}

fn Adviser.next_grants(edit self, parts: Size, input: Amount, last: Run?) -> List<Amount>? {
  if last is some(run) {
    @report(run) catch Invalid(_) { panic("the run is valid") }
    if not run.ran_out() { return none }
  }

  plans = (if last is some(run) { @retry(run) } else { @advise("job", input) }) catch problem {
    return match problem {
      NoSizeFits(_) => none
      NoRuns(_) => Part.all[..parts].map(part => Amount(2 * part.step))
      Invalid(_) => panic("the run is valid")
    }
  }

  Part.all[..parts].map(part => plans[part.name].grant)
}

test "with two resources, or jobs that never fit, the waste is still near the ideal" {
  set_time_limit(120s)
  workload = each(Workload.all)
  parts = Part.all[..workload.parts]
  var waste = parts.map(_ => 0), ideal_waste = parts.map(_ => 0)

  // With seed 13, the first three runs of rare_disk pass for a steep line.
  for seed in [0, 1, 2, 13] {
    var rng = random.new(seed), advice = Adviser(parts.map(part => part.resource()))
    for number in 0..200 {
      input = workload.draw_input(edit rng)
      job = Job { input, needs: parts.map(part => workload.needs(part, input)[rng.below(20)]) }
      ours = job.follow(last => advice.next_grants(parts.size, input, last))
      best = job.follow(last => workload.ideal_grants(input, last))
      expect best.has_finished == job.fits() and ours.has_finished == job.fits()
      if number < 60 { continue }

      // A job that has no chance isn't run at all.
      if best.tries == 0 { expect ours.tries == 0 }
      for at in 0..parts.size {
        waste[at] += ours.waste[at]
        ideal_waste[at] += best.waste[at]
      }
    }
  }

  for at in 0..parts.size {
    expect F64(waste[at]) <= workload.allowance * F64(ideal_waste[at])
  }
}
