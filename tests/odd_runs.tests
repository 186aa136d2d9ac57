// Tests that one or two odd runs don't spoil the plans around them.

import random

import adviser { Amount, Run }

import ./helpers { after, finished, grant_for, plan_for, ran_out }

fn usual_runs(count: Size = 100) -> List<Run> { List.filled(count, finished(1000, 3000)) }

test "one or two odd runs don't send the jobs beyond them to the largest size" {
  odd = [finished(1001, 3300), finished(1002, 3600)]
  var advice = after(usual_runs() + odd[..each(1, 2)])
  for plan in [plan_for(edit advice, 1050), advice.retry(ran_out(1050, 2048))["memory"]] {
    expect plan.grant == 4096 and plan.risk < 0.1 and plan.risk_of_no_fit < 0.05
  }
}

test "a run that exits early doesn't starve smaller jobs, or inflate larger ones" {
  var advice = after(usual_runs() + [finished(999, 50)])
  plan = plan_for(edit advice, each(990, 1005))
  expect plan.grant == 4096 and plan.risk < 0.1
}

test "one run can show that need rises in proportion" {
  var advice = after(usual_runs() + [finished(4000, 12_000)])
  expect [1050, 2500, 4000].map(input => grant_for(edit advice, input)) == [4096, 8192, 16_384]
}

test "a steep rise that many runs show is followed" {
  var advice = after(List.filled_by(each(8, 12, 30), i => finished(1000 + i, 1000 + 100 * i)))
  expect grant_for(edit advice, 1050) == 8192
}

test "one run can't make a steep rise steeper, or carry it down to smaller inputs" {
  steep = List.filled_by(30, i => finished(1000 + i, 3000 + 10 * i))
  var higher = after(steep + [finished(1500, 16_000)]), lower = after(steep + [finished(100, 50)])
  expect grant_for(edit higher, 1400) == 8192 and grant_for(edit lower, 800) == 4096
}

// Among close inputs, a run can bend the fit without being out of proportion itself.
test "two runs can't make need pass for a square" {
  odd = each(
    [finished(2000, 7500), finished(3000, 15_000)],
    [finished(2000, 6000), finished(2500, 8250)],
    [ran_out(242, 2016), ran_out(1643, 4408)],
    [finished(102, 2160), ran_out(1227, 4194)],
    [finished(139, 1891), ran_out(1917, 7317)],
  )

  usual = List.filled_by(20, i => finished(1000 + i, 3000 + 2 * i))
  var advice = after(usual + odd, [70_000, 1_000_000])
  plan = plan_for(edit advice, 20_000)
  expect plan.grant == 70_000 and plan.risk < 0.15
}

test "ten runs show a square, even if another is odd" {
  square = List.filled_by(10, i => finished(10 * (i + 1), 50 * (i + 1) * (i + 1)))
  var advice = after(square + List.filled(each(0, 1), finished(400, 1_000_000)))
  expect grant_for(edit advice, 150) == 16_384 and grant_for(edit advice, 60) == 2048
}

test "a stopped run beside an odd one doesn't hide it" {
  var harmless = after(usual_runs() + [finished(1001, 3033), ran_out(1001, 11)])
  expect grant_for(edit harmless, 1209) == 4096

  var both = after(usual_runs(7) + [finished(1058, 28_583), ran_out(1001, 6559)])
  expect plan_for(edit both, 1009).risk_of_no_fit.is_near(0.3, 1e-9)
}

test "an odd run still counts toward risks, and its floor still stands" {
  var advice = after(usual_runs() + [each(finished(1001, 9000), ran_out(1001, 9000))])

  // That's the one run in 101, and the chance of a new record.
  expect grant_for(edit advice, 1000) == 4096
  expect plan_for(edit advice, 1000).risk.is_near(2.0 / 102.0, 1e-9)
  expect grant_for(edit advice, 1001) == 16_384
  expect advice.retry(ran_out(1001, 2048))["memory"].grant == 16_384
}

test "six other runs are enough, and so are more than a fit samples" {
  var advice = after(usual_runs(each(6, 5000)) + [finished(999, 50), finished(1001, 3300)])
  expect grant_for(edit advice, 990) == 4096 and grant_for(edit advice, 1050) == 4096
}

fn draw_input(edit rng: random.Rng) -> Amount {
  reach = [2, 20, 200, 900][rng.below(4)]
  rng.between(1000 - reach, 1000 + 2 * reach)
}

// The usual runs have input 1000, and need from 2700 to 3300. The odd ones have any input and need,
// and may have run out. model.tests has usual runs whose inputs differ.
test "whatever two odd runs did, plans take need to be from level to proportional" (seed: u32) {
  set_time_limit(120s)
  var rng = random.new(seed)
  noise = [0, 30, 300][rng.below(3)]
  odd = List.filled_by(rng.between(1, 2), _ => {
    peak = [rng.below(100), rng.between(2000, 6000), rng.below(40_000)][rng.below(3)]
    input = draw_input(edit rng)
    if rng.chance(0.3) { ran_out(input, peak) } else { finished(input, peak) }
  })

  count = [6, 7, rng.between(6, 60)][rng.below(3)]
  var runs = odd + List.filled_by(count, _ => finished(1000, 3000 + rng.between(-noise, noise)))
  rng.shuffle(edit runs)
  one_run = 1.001 / F64(runs.size + 1)

  // The next size is so large that the first is granted if it has any chance.
  smaller = 1000 - rng.below([10, 500][rng.below(2)])
  too_little = 3 * smaller - 3 * noise - 10
  var starved = after(runs, [too_little, 1 << 50])
  low = plan_for(edit starved, smaller)
  expect low.grant > too_little or low.risk >= 1.0 - F64(odd.size) * one_run

  // An odd run's floor may stand, but need still can't rise steeply from there.
  larger = 1000 + rng.below([10, 500, 20_000][rng.below(3)])
  most = runs
      .filter(run => run.input_size <= larger)
      .map(run => run.usage["memory"].peak * larger / run.input_size)
      .max()
    else panic("the usual runs are no larger")
  var ample = after(runs, [2 * most, 1 << 50])
  high = plan_for(edit ample, larger)
  expect high.grant == 2 * most
  if noise == 0 { expect high.risk <= F64(odd.size + 1) * one_run }
}
