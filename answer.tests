import ./evidence { finished }

const doublings: [Amount; 7] = [1, 2, 4, 8, 16, 32, 64]

// Nine jobs in ten need 2, and the rest need 30.
fn mostly_small() -> Study {
  runs = List.filled_by(200, i => finished(7, if i % 10 == 0 { 30 } else { 2 }))
  Study(runs, runs)
}

const first_try = Request { input: 7 }

fn retry_after(grant: Amount) -> Request {
  Request { input: 7, last_try: LastTry { grant, shortfall: grant } }
}

test "a plan gives its ladder and its risks" {
  plan = decide(mostly_small(), Resource("memory", doublings), first_try)
  expect plan.grant == 2 and plan.retries == [32, 64]
  expect plan.risk.is_near(0.1, 0.01) and plan.risk_of_no_fit < 0.001
}

test "either cost of failure can make headroom the better buy" {
  // A grant of 32 wastes 30 more on nine jobs in ten, so a failure has to cost about 260.
  (lost_percent, failure_penalty, grant) =
    each((100, 230, 2), (100, 290, 32), (11_500, 0, 2), (14_500, 0, 32))
  memory = Resource("memory", [2, 32], lost_percent, failure_penalty)
  expect decide(mostly_small(), memory, first_try).grant == grant
}

test "risks take account of what's known to be too small" {
  plan = decide(mostly_small(), Resource("memory", [2, 4, 16]), retry_after(2))
  expect plan.grant == 16 and plan.risk == 1.0 and plan.risk_of_no_fit == 1.0
}

fn refusal(sizes: [Amount], request: Request) -> Text? {
  _ = decide(mostly_small(), Resource("memory", sizes), request) catch e { return "{e}" }
  none
}

test "a job is refused once the largest size is known to be too small" {
  expect refusal(doublings, retry_after(63)) is none
  expect refusal(doublings, retry_after(64))
    == "no size of memory is large enough: the job needs more than 64, and the largest is 64"
}

test "a job is refused if even the most frugal run wouldn't fit" {
  expect refusal([2], first_try) is none
  expect refusal([1], first_try)
    == "no size of memory is large enough: the job needs an estimated 2 or more, and the largest is 1"
}
