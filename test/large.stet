// Reports a million jobs of one kind, with their retries, and plans among a million sizes, with
// and without a ceiling.

import random

import adviser { Adviser, Amount, Resource, Run, Usage }

fn run_of(input_size: Amount, grant: Amount, need: Amount, is_retry: Bool) -> Run {
  memory = Usage { grant, peak: min(need, grant), ran_out: need > grant }
  Run { kind: "job", input_size, usage: Map.of_pairs([("memory", memory)]), is_retry }
}

fn main() -> u8 {
  var sizer = Adviser([Resource("memory", List.filled_by(1_000_000, i => Amount(i + 1)))])
  var rng = random.new(1)
  for _ in 0..1_000_000 {
    input_size = rng.below(100_000)
    usual = 1000 + 3 * input_size
    need = usual + rng.below(2000)
    sizer.report(run_of(input_size, usual + 1800, need, false))
    if need > usual + 1800 {
      sizer.report(run_of(input_size, 2 * usual + 2000, need, true))
    }
  }

  // This job needs from 151,000 to 153,000, and a failure costs far more than that headroom.
  plan = sizer.advise("job", 50_000)["memory"]
  Console.print("{plan}")
  if not (152_950 <= plan.grant <= 153_050 and plan.retries.last() == 1_000_000) { return 1 }

  sizer.set_ceiling("job", "memory", 900_000)
  capped = sizer.advise("job", 50_000)["memory"]
  retried = sizer.retry(run_of(50_000, 899_999, 900_000, false))["memory"]
  Console.print("{capped}\n{retried}")
  if not (152_950 <= capped.grant <= 153_050 and capped.retries.last() == 900_000) { return 1 }
  if retried.grant == 900_000 and retried.retries.is_empty() { 0 } else { 1 }
}
