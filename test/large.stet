// Reports a million jobs of one kind, with their retries, and plans among a million sizes, with
// and without a ceiling.

import random

import adviser { Adviser, Amount, Resource }

import /tests/helpers { marked, plan_for, ran_out, run_of, used }

fn main() -> u8 {
  var sizer = Adviser([Resource("memory", List.filled_by(1_000_000, i => Amount(i + 1)))])
  var rng = random.new(1)
  for _ in 0..1_000_000 {
    input_size = rng.below(100_000)
    usual = 1000 + 3 * input_size
    need = usual + rng.below(2000)
    sizer.report(run_of(input_size, used(usual + 1800, need)))
    if need > usual + 1800 {
      sizer.report(marked(run_of(input_size, used(2 * usual + 2000, need))))
    }
  }

  // This job needs from 151,000 to 153,000, and a failure costs far more than that headroom.
  plan = plan_for(edit sizer, 50_000)
  Console.print("{plan}")
  if not (152_950 <= plan.grant <= 153_050 and plan.retries.last() == 1_000_000) { return 1 }

  sizer.set_ceiling("sweep", "memory", 900_000)
  capped = plan_for(edit sizer, 50_000)
  retried = sizer.retry(ran_out(50_000, 899_999))["memory"]
  Console.print("{capped}\n{retried}")
  if not (152_950 <= capped.grant <= 153_050 and capped.retries.last() == 900_000) { return 1 }
  if retried.grant == 900_000 and retried.retries.is_empty() { 0 } else { 1 }
}
