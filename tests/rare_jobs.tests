// Tests that a crowd of jobs doesn't spoil the advice for the rare ones that are far from it.

import random

import adviser { Adviser, Amount, NoSizeFits }

import ./helpers { Job, after, doublings, finishes, plan_for, safe_grant_for }

test "a straight line is followed when most peaks are rounded to the same amount" {
  jobs: List<Job> =
    List.filled_by(500, j => (10_000 / (j + 1), (500 + 10_000 / (j + 1)).round_up(256)))
  var sizer = after(finishes(jobs), doublings(1024, 131_072))
  for (input, grant) in [(2000, 4096), (5000, 8192), (10_000, 16_384)] {
    expect safe_grant_for(edit sizer, input) == grant
  }
}

test "ten jobs on a line are followed, though a hundred small ones all have the same peak" {
  large: List<Job> = List.filled_by(10, j => (1000 * (j + 1), 1500 + 1000 * j))
  var sizer = after(finishes(large + List.filled_by(100, j => (1 + j % 10, 512))))
  expect safe_grant_for(edit sizer, 3000) == 4096
  expect safe_grant_for(edit sizer, 10_000) == 16_384
}

// Need grows from `base` by `growth` at input 10,000, and is rounded up to a multiple of `step`.
data Curve { base: F64, growth: F64, power: F64, step: Int }

fn draw_curve(edit rng: random.Rng) -> Curve {
  Curve {
    base: F64(rng.between(200, 2000)),
    growth: F64(rng.between(10_000, 100_000)),
    power: [0.5, 1.0, 2.0][rng.below(3)],
    step: [1, 256][rng.below(2)],
  }
}

fn Curve.need(self, input: Amount, percent: Int = 100) -> Amount {
  usual = @base + @growth * (F64(input) / 10_000.0).pow(@power)
  (usual * F64(percent) / 100.0).round().to_int_clamped(0, 1 << 40).round_up(@step)
}

// Each size is about 6% larger than the last.
fn fine_sizes() -> List<Amount> {
  var sizes: List<Amount> = [1 << 20]
  while sizes[0] > 200 { sizes.insert(0, sizes[0] * 16 / 17) }
  sizes
}

// Returns inputs that are spread from 1000 to 10,000.
fn draw_rare(count: Size, edit rng: random.Rng) -> List<Amount> {
  List.filled_by(count, i => 1000 + (9000 * i + rng.below(9000)) / count)
}

// The rare jobs lie on the curve. The crowd's inputs start at `from`, and its peaks are within
// `noise` percent of the curve.
fn Curve.among_crowd(
  self,
  rare: [Amount],
  from: Amount,
  noise: Size,
  edit rng: random.Rng,
) -> Adviser {
  var jobs: List<Job> = rare.map(input => (input, @need(input)))
  width = [1, 10, 100][rng.below(3)]
  for _ in 0..[100, 500, 3000, 10_000][rng.below(4)] {
    input = from + rng.below(width)
    jobs.push((input, @need(input, 100 + rng.between(-noise, noise))))
  }

  rng.shuffle(edit jobs)
  after(finishes(jobs), fine_sizes())
}

fn Curve.expect_followed(self, edit sizer: Adviser, inputs: [Amount]) {
  for input in inputs {
    plan = plan_for(edit sizer, input)
    expect @need(input) <= plan.grant <= @need(input) * 3 / 2 and plan.risk_of_no_fit < 0.01
  }
}

test "small jobs that agree with a curve never spoil the advice for the large ones" (seed: u32) {
  set_time_limit(120s)
  var rng = random.new(seed)
  curve = draw_curve(edit rng)
  large = draw_rare([5, 10, 20, rng.between(5, 60)][rng.below(4)], edit rng)
  var sizer = curve.among_crowd(large, 10, [0, 10][rng.below(2)], edit rng)
  curve.expect_followed(edit sizer, large)
  if large.size >= 10 {
    expect plan_for(edit sizer, 1_000_000_000) fails NoSizeFits { reason: :estimated(_), .. }
  }
}

test "a level crowd among the rare jobs, or above them, never spoils their advice" (seed: u32) {
  set_time_limit(120s)
  var rng = random.new(seed)
  curve = draw_curve(edit rng)
  rare = draw_rare(rng.between(20, 60), edit rng)
  var sizer = curve.among_crowd(rare, [5000, 12_000][rng.below(2)], 0, edit rng)
  curve.expect_followed(edit sizer, rare)
}

// Each large job needs one of 21 percentages of the curve. Twenty can be lucky, so this adds up the
// risks over many histories.
test "steady small jobs don't hide how much the large ones vary" {
  set_time_limit(120s)
  var quoted = 0.0, real = 0.0
  for seed in 0..30 {
    var rng = random.new(seed)
    curve = draw_curve(edit rng)
    large = draw_rare(20, edit rng)
    jobs: List<Job> = large.map(input => (input, curve.need(input, rng.between(90, 110))))
      + List.filled_by(1000, j => (10 + j % 10, curve.need(10 + j % 10)))
    var sizer = after(finishes(jobs), fine_sizes())
    for input in large {
      plan = plan_for(edit sizer, input)
      quoted += plan.risk
      for percent in 90..=110 {
        if curve.need(input, percent) > plan.grant { real += 1.0 / 21.0 }
      }
    }
  }

  expect (quoted / 600.0).is_near(real / 600.0, 0.05) and real / 600.0 < 0.05
}
