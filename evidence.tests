// The statistics are tested on observations, which these make as tests/helpers.stet makes runs.
pub fn finished(input: Amount, peak: Amount) -> Observation {
  Observation { input, need: :exactly(peak), job: 0 }
}

pub fn ran_out(input: Amount, limit: Amount) -> Observation {
  Observation { input, need: :more_than(limit), job: 0 }
}

fn floor_at(input: Amount, observations: [Observation]) -> Int {
  too_small_for(input, standing(observations))
}

expect floor_at(5, []) == -1

test "a limit holds for its own input and larger ones" {
  observations = [finished(10, 100), ran_out(50, 400)]
  expect floor_at(9, observations) == -1
  expect floor_at(49, observations) == 99
  expect floor_at(each(50, 51, 5000), observations) == 400
}

test "a limit is overturned only by as large a job that finishes within it" {
  expect floor_at(50, [ran_out(50, 400), finished(50, 400)]) == 399
  expect floor_at(50, [ran_out(50, 400), finished(60, 300)]) == -1
  expect floor_at(50, [ran_out(50, 400), finished(60, 401)]) == 400
  expect floor_at(50, [ran_out(50, 400), finished(49, 300)]) == 400
  expect floor_at(50, [ran_out(50, 400), ran_out(60, 300)]) == 400
}
