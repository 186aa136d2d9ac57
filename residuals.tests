fn exact(error: F64) -> Residual { Residual { error, is_exact: true } }

fn above(error: F64) -> Residual { Residual { error, is_exact: false } }

fn has_risks(residuals: [Residual], expected: [(F64, F64)]) -> Bool {
  distribution = Residuals(residuals)
  expected.all(((error, risk)) => distribution.risk_above(error).is_near(risk, 1e-12))
}

test "three runs split the chance into four" {
  expect has_risks(
    [exact(3.0), exact(1.0), exact(2.0)],
    [(0.9, 1.0), (1.0, 0.75), (2.5, 0.5), (3.0, 0.25), (99.0, 0.25)],
  )
}

test "a run that was cut short passes its share upward" {
  expect has_risks([exact(1.0), above(2.0), exact(3.0)], [(2.0, 0.75), (3.0, 0.375)])
  expect has_risks([above(1.0), exact(1.0)], [(1.0, 2.0 / 3.0)])
  expect has_risks([above(1.0), above(2.0)], [(2.0, 1.0)])
}

test "running out never makes a size look safer than finishing at the limit would" (
  others: List<(i8, Bool)>,
  limit: i8,
  error: i8,
) {
  rest = others.map(((value, is_exact)) => Residual { error: F64(value), is_exact })
  cut_short = Residuals(rest + [above(F64(limit))])
  finished = Residuals(rest + [exact(F64(limit))])
  expect cut_short.risk_above(F64(error)) >= finished.risk_above(F64(error)) - 1e-12
}
