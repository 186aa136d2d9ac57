import random

import ./evidence { finished, ran_out }

fn exact_line() -> Model {
  Model(List.filled_by(99, i => finished(i + 1, 500 + 10 * (i + 1))))
}

test "on an exact line, only a new record is a risk" {
  model = exact_line()
  expect model.risk(50, 999) == 1.0
  expect model.risk(50, 1000).is_near(0.01, 0.001)
  expect model.least_need(50) == 1000.0
}

test "a well-established line carries on past the largest input" {
  model = exact_line()
  expect model.risk(1000, 10_450) == 1.0 and model.risk(1000, 10_550) < 0.01
}

test "past the largest input, a square may or may not keep steepening" {
  model = Model(List.filled_by(100, i => finished(i + 1, (i + 1) * (i + 1))))

  // Without the two largest runs, the hopeful line leaves the square at 98.
  expect model.least_need(200) is some(need) and need.is_near(98.0 * 98.0 + 196.0 * 102.0, 100.0)
  expect model.risk(200, 39_000) > 0.3 and model.risk(200, 40_100) < 0.01
}

test "with one input size, need could be level or in proportion" {
  model = Model(List.filled(99, finished(100, 3000)))
  expect model.least_need(1000) == 3000.0 and model.least_need(10) == 300.0
  expect model.risk(1000, 29_000) > 0.3 and model.risk(1000, 30_000) < 0.01
  expect model.risk(10, 2900) > 0.3 and model.risk(10, 3000) < 0.01
}

test "noise between two close inputs isn't taken for a steep line" {
  model = Model([finished(100, 3000), finished(101, 3300)])
  expect model.least_need(1000) == 3300.0
  expect model.risk(1000, 40_000) < 0.1
}

test "two runs aren't enough to rule out a larger job" {
  expect Model([finished(700, 2470), finished(839, 26_304)]).least_need(990) == 26_304.0
}

test "if every run ran out, the limit is sure to fail, and twice it probably won't" {
  model = Model([ran_out(10, 4096), ran_out(10, 2048)])
  expect model.risk(10, 4096) == 1.0 and model.risk(10, 8192).is_near(0.25, 0.001)
  expect model.least_need(10) is none
}

test "a run that was killed early isn't taken for a frugal one" {
  expect Model([finished(10, 5000), ran_out(10, 16)]).least_need(10) == 5000.0
}

test "risks match the truth, even when a third of the runs were cut short" {
  // Need is 1000 + 10 * input, times a factor that's uniform from 0.8 to 1.2.
  var rng = random.new(each(0..3))
  model = Model(List.filled_by(4000, _ => {
    input = rng.below(1000)
    need = (1000 + 10 * input) * (800 + rng.below(401)) / 1000
    limit = (1000 + 10 * input) * (700 + rng.below(900)) / 1000
    if need > limit { ran_out(input, limit) } else { finished(input, need) }
  }))

  input = each(100, 500, 900)
  for (percent, risk) in [(70, 1.0), (90, 0.75), (100, 0.5), (110, 0.25), (135, 0.0)] {
    expect model.risk(input, (1000 + 10 * input) * percent / 100).is_near(risk, 0.08)
  }
}

test "a risk is above 0, at most 1, and no higher for a larger size" (
  first: Observation,
  rest: List<Observation>,
  input: Amount,
  a: Amount,
  b: Amount,
) {
  model = Model([first] + rest)
  expect 0.0 < model.risk(input, max(a, b)) <= model.risk(input, min(a, b)) <= 1.0
}

test "past the largest input, the least need never falls" (
  first: Observation,
  rest: List<Observation>,
  a: u32,
  b: u32,
) {
  runs = ([first] + rest).map(seen => Observation { ..seen, input: seen.input % 1000 })
  model = Model(runs)
  smaller = model.least_need(1000 + Int(min(a, b))) else return
  expect model.least_need(1000 + Int(max(a, b))) is some(larger) and larger >= smaller
}

// The usual runs lie on a line that's anywhere from level to proportional, and their inputs may be
// all alike, close together or far apart.
fn draw_usual(edit rng: random.Rng) -> List<(Amount, Amount)> {
  (rate, spread) = (rng.below(4), [1, 2, 20, 1000][rng.below(4)])
  List.filled_by([6, 7, 10, rng.between(6, 60)][rng.below(4)], _ => {
    extra = rng.below(spread)
    (Amount(1000 + extra), Amount(3000 + rate * extra))
  })
}

test "two odd runs add only their own share to the risk of a change that's out of proportion" (
  seed: u32,
) {
  set_time_limit(120s)
  var rng = random.new(seed)
  usual = draw_usual(edit rng)
  (top, _) = usual.max() else panic("there are runs")
  inputs = List.filled_by(8, _ => {
    reach = [2, 20, 200, 900][rng.below(4)]
    Amount(rng.between(1000 - reach, top + 2 * reach))
  })

  odd = inputs[..rng.between(1, 2)].map(input => {
    need = [rng.below(100), rng.between(input, 5 * input), rng.below(40_000)][rng.below(3)]
    if rng.chance(0.3) { ran_out(input, need) } else { finished(input, need) }
  })

  var runs = usual.map(((input, peak)) => finished(input, peak)) + odd
  rng.shuffle(edit runs)
  model = Model(runs)
  one_run = 1.001 / F64(runs.size + 1)
  for input in inputs + [20_000] {
    // The next job may also set a record.
    most = usual.map(((from, peak)) => peak * max(from, input) / from).max() else panic("one ran")
    expect model.risk(input, most * 11 / 10) <= F64(odd.size + 1) * one_run

    if input > top { continue }
    least = usual.map(((from, peak)) => peak * min(from, input) / from).min() else panic("one ran")
    expect model.range(input).0 >= F64(least * 9 / 10)

    // A tilt that's within proportion is allowed. If the usual runs are far apart, that gives them
    // errors of their own, which spread the forecast.
    if top < 1020 {
      expect model.risk(input, least * 9 / 10) >= 1.0 - F64(odd.size) * one_run
    }
  }
}
