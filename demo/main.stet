// A scheduler that sizes made-up alignment jobs by the adviser. It starts from a guess, reports
// every run, and retries the ones that run out.

import random

import adviser { Adviser, Amount, NoRuns, NoSizeFits, Resource, Run, Usage }

const first_guess: Amount = 4096

// Stands in for the cluster. Memory grows with the input, and one job in twenty needs far more.
fn true_need(input_size: Amount, edit rng: random.Rng) -> Amount {
  usual = (400 + 30 * input_size) * rng.between(90, 110) / 100
  if rng.chance(0.05) { 4 * usual } else { usual }
}

// Runs a job until it finishes, and returns the grants that it tried.
fn run_job(edit sizer: Adviser, input_size: Amount, need: Amount) -> List<Amount> {
  var grant = sizer.advise("align", input_size)["memory"].grant catch NoRuns(_) { first_guess }
  var tried = List<Amount>()
  loop {
    memory = Usage { grant, peak: min(need, grant), ran_out: need > grant }
    run = Run {
      kind: "align",
      input_size,
      usage: Map.of_pairs([("memory", memory)]),
      is_retry: not tried.is_empty(),
    }

    sizer.report(run)
    tried.push(grant)
    if not memory.ran_out { return tried }
    grant = sizer.retry(run)["memory"].grant
  }
}

fn main() {
  // Memory comes in steps of 512 MiB, up to 32 GiB.
  sizes = List.filled_by(64, i => Amount(512 * (i + 1)))
  var sizer = Adviser([Resource("memory", sizes)]), rng = random.new(1)

  var needs = List<Amount>(), granted = 0, retries = 0
  for _ in 0..300 {
    input_size = rng.between(1, 200)
    need = true_need(input_size, edit rng)
    tried = run_job(edit sizer, input_size, need)
    needs.push(need)
    granted += tried.sum()
    retries += tried.size - 1
  }

  worst = needs.max() else panic("jobs ran")
  Console.print("{needs.size} jobs needed {needs.sum().with_commas()} MiB in all.")
  Console.print("Granting each what the worst needed takes {(worst * needs.size).with_commas()}.")
  Console.print("Following the advice took {granted.with_commas()}, including {retries} retries.\n")

  for input_size in [10, 100, 400, 5000] {
    plans = sizer.advise("align", input_size) catch NoSizeFits(refusal) {
      Console.print("input {input_size}: {refusal}")
      continue
    }

    plan = plans["memory"]
    risk = (100.0 * plan.risk).to_fixed(0)
    Console.print("input {input_size}: grant {plan.grant} ({risk}% risk), then {plan.retries}")
  }
}
