import json

import ./tests/helpers { doublings, fitted, grant_for, killed, ran_out, run_of }

fn new_adviser() -> Adviser {
  Adviser([Resource("memory", doublings(512, 16_384)), Resource("disk", [10, 20, 50])])
}

// Memory is 400 plus 30 for each unit of input, and disk is always 15.
fn trained() -> Adviser {
  var adviser = new_adviser()
  for input in 1..=100 {
    adviser.report(run_of(input, fitted(8192, 400 + 30 * input), fitted(50, 15)))
  }

  adviser
}

test "the grant follows the input, rounded up to an allowed size" {
  var adviser = trained()
  expect [3, 4, 20, 21, 100, 200].map(input => grant_for(edit adviser, input))
    == [512, 1024, 1024, 2048, 4096, 8192]
  plans = adviser.advise("sweep", 50)
  expect plans["memory"].retries == [4096, 8192, 16_384]
  expect plans["disk"].grant == 20 and plans["disk"].retries == [50]
}

test "a kind with no runs gets no advice, and an unreported resource no plan" {
  var adviser = new_adviser()
  adviser.report(run_of(5, fitted(1024, 600)))
  expect adviser.advise("sort", 5) fails NoRuns { kind: "sort" }
  expect adviser.advise("sweep", 5).keys() == ["memory"]
}

test "a run that ran out needs more than its grant, even if a lower peak was sampled" {
  var adviser = new_adviser()
  adviser.report(run_of(5, Usage { grant: 2048, peak: each(0, 700, 2048), ran_out: true }))
  expect grant_for(edit adviser, 5) == 4096
}

test "a report changes the next advice, though the fit calls the run an outlier" {
  var adviser = trained()
  expect grant_for(edit adviser, 101) == 4096
  adviser.report(ran_out(101, 8192))
  expect grant_for(edit adviser, 101) == 16_384 and grant_for(edit adviser, 20) == 1024
}

test "one failure among many like jobs that finished doesn't raise the grant" {
  var adviser = trained()
  adviser.report(ran_out(20, 16_384))
  expect grant_for(edit adviser, 20) == 1024
}

test "runs that were killed early don't lower the advice for another resource" {
  var adviser = trained()
  for _ in 0..500 { adviser.report(run_of(50, killed(512), fitted(50, 1))) }
  expect adviser.advise("sweep", 50)["disk"].grant == 20
}

test "the adviser says when no size is large enough" {
  var adviser = trained()
  expect adviser.advise("sweep", 1000) fails NoSizeFits {
    resource: "memory",
    largest: 16_384,
    reason: :estimated(_),
  }

  for _ in 0..3 { adviser.report(ran_out(101, 16_384)) }
  expect adviser.advise("sweep", 101) fails NoSizeFits { reason: :seen_above(16_384), .. }
  expect grant_for(edit adviser, 20) == 1024
}

test "a large job that didn't fit doesn't condemn a small one" {
  var adviser = new_adviser()
  adviser.report(ran_out(1000, 16_384))
  expect grant_for(edit adviser, 10) <= 16_384
}

test "kinds are kept apart" {
  var adviser = trained()
  before = adviser.advise("sweep", 50)
  adviser.report(Run { ..ran_out(50, 16_384), kind: "sort" })
  expect adviser.advise("sweep", 50) == before
}

test "a retry of a new kind borrows nothing from another" {
  var busy = trained(), empty = new_adviser()
  run = Run { ..run_of(1000, killed(512), fitted(10, 3)), kind: "sort" }
  expect busy.retry(run) == empty.retry(run)
}

test "mistakes are refused" {
  expect Adviser([Resource("a", [1]), Resource("a", [2])]) fails :duplicate_resource("a")
  var adviser = Adviser([Resource("memory", doublings(512, 16_384))])
  expect adviser.report(run_of(5, killed(512), fitted(1, 1))) fails :unknown_resource("disk")
  expect adviser.report(Run { kind: "sweep", input_size: 5, usage: Map() }) fails :no_usage
  expect adviser.advise("sweep", 5) fails NoRuns { .. }
}

test "a run can be kept as JSON, which can't bring in a negative amount" {
  text = `{"kind":"sweep","input_size":5,"usage":{"memory":{"grant":512,"peak":512,"ran_out":true}},"is_retry":false}`
  expect json.encode(ran_out(5, 512)) == text
  expect json.decode<Run>(text) == ran_out(5, 512)
  expect json.try_decode<Run>(text.replace("512", "-1")) is none
}

test "a retry gets more of what ran out, and keeps the rest" {
  var adviser = trained()
  plans = adviser.retry(run_of(50, killed(2048), fitted(50, 3)))
  expect plans["memory"].grant == 4096 and plans["memory"].retries == [8192, 16_384]
  expect plans["disk"].grant == 50
  both = adviser.retry(run_of(50, killed(2048), killed(20)))
  expect both["memory"].grant == 4096 and both["disk"].grant == 50
}

test "a retry after a poor guess goes straight to what the job needs" {
  var adviser = trained()
  plans = adviser.retry(run_of(200, killed(512), fitted(10, 3)))
  expect plans["memory"].grant == 8192 and plans["disk"].grant == 20
}

test "a retry is an allowed size, even if the last grant wasn't" {
  var adviser = trained()
  plans = adviser.retry(run_of(50, killed(3000), fitted(999, 3)))
  expect plans["memory"].grant == 4096 and plans["disk"].grant == 50
}

test "a retry covers a peak that passed the grant" {
  var adviser = trained()
  run = run_of(50, Usage { grant: 2048, peak: 9000, ran_out: true }, fitted(20, 21))
  expect adviser.retry(run)["memory"].grant == 16_384 and adviser.retry(run)["disk"].grant == 50
}

test "with nothing else to go by, retries double, and the run isn't recorded" {
  var adviser = Adviser([Resource("memory", List.filled_by(64, i => Amount(100 * (i + 1))))])
  plan = adviser.retry(ran_out(5, 400))["memory"]
  expect plan.grant == 800 and plan.retries == [1600, 3200, 6400]
  expect adviser.advise("sweep", 5) fails NoRuns { .. }
}

test "there's no retry beyond the largest size" {
  var adviser = trained()
  grant = each(16_384, 20_000, Int.max_value())
  expect adviser.retry(ran_out(50, grant)) fails NoSizeFits { resource: "memory", .. }
  expect adviser.retry(run_of(50, killed(512), killed(50))) fails NoSizeFits {
    resource: "disk",
    ..,
  }
}

test "a run that finished, or names an unknown resource, gets no retry" {
  var adviser = Adviser([Resource("memory", doublings(512, 16_384))])
  expect adviser.retry(run_of(5, fitted(512, 512))) fails Invalid.nothing_ran_out
  expect adviser.retry(run_of(5, killed(512), killed(1))) fails Invalid.unknown_resource("disk")
}

test "a job that's retried counts once" {
  var retried = new_adviser(), direct = new_adviser()
  for job in 0..100 {
    is_large = job % 10 == 0
    last_run = run_of(5, fitted(8192, if is_large { 7000 } else { 900 }))
    if is_large {
      retried.report(ran_out(5, 1024))
      retried.report(Run { ..ran_out(5, 2048), is_retry: true })
    }

    retried.report(Run { ..last_run, is_retry: is_large })
    direct.report(last_run)
  }

  expect retried.advise("sweep", 5) == direct.advise("sweep", 5)
  expect retried.advise("sweep", 5)["memory"].risk.is_near(0.1, 0.02)
}

test "a retry that needed less, or had another input, doesn't erase a limit" {
  var marked = new_adviser(), unmarked = new_adviser()
  later = each(run_of(5, fitted(4096, 2048)), run_of(6, fitted(4096, 3000)))
  marked.report(ran_out(5, 2048))
  marked.report(Run { ..later, is_retry: true })
  unmarked.report(ran_out(5, 2048))
  unmarked.report(later)
  expect marked.advise("sweep", 5) == unmarked.advise("sweep", 5)
}

test "a kind with no runs and no limit of its own takes no memory" {
  var adviser = trained()
  adviser.set_limit("sort", 5)
  adviser.set_limit("sort", none)
  adviser.forget("sweep")
  expect adviser.by_kind.is_empty()
}
