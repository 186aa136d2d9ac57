// Runs made-up jobs, and checks every answer against a model that knows which job made each run.

import random

import adviser { Adviser, Amount, Invalid, NoRuns, NoSizeFits, Plan, Resource, Run, Usage }

import ./helpers { run_of }

const sizes: [Amount; 3] = [10, 20, 40]
const largest: Amount = 40

// Many runs need more than the largest size, and by different amounts.
const amounts: [Amount; 8] = [5, 10, 20, 39, 40, 41, 60, 90]
const inputs = 4
const ids: List<Text?> = [none, "", "a"]

type Ending = finished | out_of_memory | out_of_disk

data Try { job: Int, id: Text?, input: Amount, amount: Amount, ending: Ending, is_retry: Bool }

fn Try.run(self) -> Run {
  memory = Usage { grant: @amount, peak: @amount, ran_out: @ending is :out_of_memory }
  disk = Usage { grant: 1, peak: 1, ran_out: @ending is :out_of_disk }
  Run { ..run_of(@input, memory, disk, @id), is_retry: @is_retry }
}

fn Try.least_need(self) -> Int {
  if @ending is :out_of_memory { @amount + 1 } else { @amount }
}

// Returns a new job's first run, or a retry of the latest job with its input and id, if that was
// stopped.
fn next_try(tries: [Try], id: Text?, edit rng: random.Rng) -> Try {
  input = rng.below(inputs)
  amount = amounts[rng.below(amounts.size)]
  ending: Ending = if rng.chance(0.15) {
    :finished
  } else if rng.chance(0.2) {
    :out_of_disk
  } else {
    :out_of_memory
  }

  alike = tries.filter(each => each.input == input and each.id == id)
  if alike.last() is some(last) and last.ending is not :finished and rng.chance(0.6) {
    return Try { job: last.job, id, input, amount, ending, is_retry: true }
  }

  // A marked retry starts a job too, if there's no run that it could repeat.
  is_retry = alike.all(each => each.ending is :finished) and rng.chance(0.3)
  Try { job: tries.size, id, input, amount, ending, is_retry }
}

// Returns the runs with no larger an input whose floors no finished job has lifted.
fn floors(tries: [Try], input: Amount) -> List<Try> {
  tries.filter(
    floor => floor.input <= input and not tries.any(other => {
      other.ending is :finished and other.input >= floor.input and other.amount < floor.least_need()
    })
  )
}

// Returns the runs with no larger an input that needed more than the largest size, unless a job
// with as large an input as theirs has finished within it.
fn runaway_runs(tries: [Try], input: Amount) -> List<Try> {
  fits = tries.filter(run => run.ending is :finished and run.amount <= largest)
  tries.filter(
    run => run.input <= input
      and run.least_need() > largest
      and fits.all(fit => fit.input < run.input)
  )
}

type Answer = plan(Plan) | seen(Amount) | estimated(F64)

fn answer_to(ask: fn() -> Map<Text, Plan> fails NoSizeFits) -> Answer {
  plans = ask() catch refusal {
    expect refusal.resource == "memory" and refusal.largest == largest
    return match refusal.reason {
      :seen_above(amount) => :seen(amount)
      :estimated(need) => :estimated(need)
    }
  }

  :plan(plans["memory"])
}

// `own_need` is the least that the job's own run showed it to need.
fn expect_right(answer: Answer, tries: [Try], input: Amount, own_need: Int) {
  standing = floors(tries, input)
  counted = runaway_runs(tries, input)
  runaways = Set.of(counted.map(run => run.job)).size
  expect (answer is :seen(_)) == (own_need > largest or runaways >= 3)
  if answer is :seen(amount) {
    others = if runaways >= 3 { counted.map(run => run.least_need()) } else { [] }
    expect ([own_need] + others).max() == amount + 1
  }

  if answer is :estimated(need) {
    finishes = tries.filter(run => run.ending is :finished)
    expect need > F64(largest) and not finishes.is_empty()
    expect finishes.all(run => run.input < input or run.amount > largest)
    expect finishes.all(run => run.input != input or need <= F64(run.amount))
  }

  if answer is :plan(plan) {
    expect plan.grant >= own_need
    expect plan.grant == largest or standing.all(run => plan.grant >= run.least_need())
    if runaways > 0 { expect plan.grant == largest and plan.retries.is_empty() }

    jobs = Set.of(tries.map(run => run.job)).size
    expect 1.0 >= plan.risk >= plan.risk_of_no_fit >= F64(runaways) / F64(jobs + 1)
  }
}

test "floors are kept, and only a job's own run or three runaways show that it can't fit" (
  seed: u32,
) {
  var rng = random.new(seed), tries = List<Try>()
  var advice = Adviser([Resource("memory", sizes), Resource("disk", [Int.max_value()])])
  ids_in_use = rng.between(1, ids.size)
  for _ in 0..16 {
    run = next_try(tries, ids[rng.below(ids_in_use)], edit rng)
    tries.push(run)
    advice.report(run.run())
    for input in 0..inputs {
      answer = answer_to(() => advice.advise("sweep", input) catch NoRuns(_) { panic("one ran") })
      expect_right(answer, tries, input, 0)
    }

    if run.ending is not :finished {
      answer = answer_to(() => advice.retry(run.run()) catch Invalid(_) { panic("it ran out") })
      expect_right(answer, tries, run.input, run.least_need())
    }
  }
}
