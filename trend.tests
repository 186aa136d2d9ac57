import random

import ./evidence { finished, ran_out }

// Jobs need 1000 plus 10 for each unit of input, give or take `noise`, and are killed at `limit`.
fn sample(
  seed: Int,
  count: Size,
  noise: fn(Int) -> F64,
  limit: Amount = 1_000_000,
) -> List<Observation> {
  var rng = random.new(seed)
  List.filled_by(count, _ => {
    input = rng.below(1000)
    need = (1000.0 + 10.0 * F64(input) + noise(input) * rng.normal()).round().to_int(low: 0)
      else panic("the noise is small")
    if need > limit { ran_out(input, limit) } else { finished(input, need) }
  })
}

test "an exact line is found exactly" {
  trend = fit([finished(10, 150), finished(20, 250), finished(40, 450)])
  expect trend.at(30).is_near(350.0, 1e-6) and trend.width(40) == 1.0
}

test "one run, or one input size, gives a level line" {
  expect fit([finished(10, 150)]).at(99) == 150.0
  expect fit([finished(10, 100), finished(10, 200)]).at(99).is_near(150.0, 1e-6)
}

test "the line never falls" {
  expect fit([finished(10, 900), finished(20, 100)]).rate == 0.0
}

test "huge inputs that are close together keep their slope" {
  top = Int.max_value()
  expect fit([finished(top - 2, 10), finished(top, 30)]).at(top - 1).is_near(20.0, 1e-6)
}

test "runs that hit a limit don't flatten the line" {
  // Half of these run out. Taking their limit as their need would halve the rate.
  trend = fit(sample(each(0..5), 1000, _ => 300.0, limit: 6000))
  expect trend.rate.is_near(10.0, 0.4)
}

test "a limit far below the line doesn't move it" {
  trend = fit([finished(10, 1000), finished(20, 2000), ran_out(100, 5)])
  expect trend.at(15).is_near(1500.0, 1.0) and trend.rate.is_near(100.0, 0.1)
}

test "a limit on the only large input lifts the line above it, but not without end" {
  trend = fit([finished(10, 900), finished(10, 1000), finished(10, 1100), ran_out(100, 4000)])
  expect 4000.0 < trend.at(100) < 6000.0
}

test "a few runaway jobs don't tilt the line" {
  var observations = sample(each(0..5), 200, _ => 50.0)
  for i in 0..10 { observations.push(finished(900 + i, 500_000)) }
  expect fit(observations).rate.is_near(10.0, 0.1)
}

test "errors widen with the input only if the runs' errors do" {
  seed = each(0..5)
  expect fit(sample(seed, 500, _ => 100.0)).width(1000) == 1.0
  expect fit(sample(seed, 500, input => 10.0 + F64(input))).width(1000) > 10.0
}

test "a curve is chosen only if the runs clearly follow it" {
  square = fit(List.filled_by(20, i => finished(10 * i, 500 + 100 * i * i)))
  expect square.shape == :square and square.at(55).is_near(3525.0, 0.1)
  root = fit(List.filled_by(20, i => finished(i * i, 500 + 100 * i)))
  expect root.shape == :square_root and root.at(900).is_near(3500.0, 0.1)
  expect fit(List.filled_by(9, i => finished(i, 100 * i * i))).shape == :straight
  expect fit(sample(each(0..10), each(12, 200), _ => 200.0)).shape == :straight
}

test "a long history is fitted whole, though its shape is chosen from a sample" {
  square = fit(List.filled_by(20_000, i => finished(i, 500 + i * i)))
  expect square.shape == :square and square.at(0).is_near(500.0, 0.1)

  // Only one run in 20,000 shows the slope.
  expect fit(List.filled(20_000, finished(10, 100)) + [finished(20, 300)])
    .at(20)
    .is_near(300.0, 0.1)
}

test "any observations give a finite trend" (first: Observation, rest: List<Observation>) {
  observations = [first] + rest
  trend = fit(observations)
  expect trend.rate >= 0.0 and trend.scale.is_finite()
  expect observations.all(seen => trend.error(seen).is_finite())
}

test "a long history's shape goes by its outermost runs, however rare they are" {
  crowd = List.filled_by(20_000, i => finished(10 + i % 11, 900 + 10 * (8 * i % 21)))
  rare = List.filled_by(each(3, 20), i => finished(500 * (i + 1), 1000 + 250 * (i + 1) * (i + 1)))
  expect fit(rare + crowd).shape == :square
}

test "errors don't widen so as to make a step in small peaks into a huge one in large peaks" {
  small = List.filled_by(500, i => finished(10, if i % 5 == 0 { 1536 } else { 1280 }))
  large = List.filled_by(10, i => finished(1000 * (i + 1), (1250 + 3000 * (i + 1)).round_up(256)))
  trend = fit(small + large)
  expect trend.width(10_000) / trend.width(10) <= 2.0 * trend.at(10_000) / trend.at(10)
}
