import ./evidence { finished, ran_out }

test "the nearest runs are as many as were asked for, and no nearer one is left out" (
  first: (u8, u8),
  rest: List<(u8, u8, Bool)>,
  asked: u8,
  pick: u8,
) {
  runs = [finished(first.0 % 16, first.1)] + rest.map(((input, need, was_stopped)) => {
    if was_stopped { ran_out(input % 16, need) } else { finished(input % 16, need) }
  })

  input = Amount(asked % 20)
  distances =
    runs.filter(seen => seen.need is :exactly(_)).map(seen => (seen.input - input).abs()).sorted()
  count = 1 + Int(pick) % distances.size
  reach = distances[count - 1]
  found = ByInput(runs).nearest(input, count)
  expect (found.count(seen => seen.need is :exactly(_)) - count).abs() <= 1
  expect found.all(seen => runs.has(seen) and (seen.input - input).abs() <= reach)
  for seen in runs.filter(each => (each.input - input).abs() < reach) {
    expect found.count(each => each == seen) == runs.count(each => each == seen)
  }
}

test "runs that tie are thinned evenly, whether or not they finished" {
  runs = List.filled_by(9, i => finished(5, 4 * i % 9)) + List.filled_by(3, i => ran_out(5, i))
  expect ByInput(runs).nearest(each(0, 5, Int.max_value()), 3)
    == [finished(5, 1), finished(5, 4), finished(5, 7), ran_out(5, 1)]
}
