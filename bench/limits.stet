// Prints the table in README.md that helps to choose a limit. Build it with
// `stet build bench/limits.stet -o tmp/limits`. It takes a few minutes.

import random

import adviser { Adviser, Amount, NoRuns, NoSizeFits, Resource, Run, Usage }

const histories = 10
const largest: Amount = 131_072

// The `settling` jobs run first, and only the `measured` ones after them are counted. A change
// comes between the two.
table Workload | settling: Size | measured: Size {
  steady       | 300            | 150
  doubles      | 300            | 150
  falls        | 300            | 150
  rare_large   | 300            | 400
  in_flight    | 700            | 400
}

fn Workload.need(self, job: Int, input_size: Amount, edit rng: random.Rng) -> Amount {
  usual = (1000 + 10 * input_size) * rng.between(90, 110) / 100
  match self {
    :steady => usual
    :doubles => if job < @settling { usual } else { 2 * usual }
    :falls => if job < @settling { usual } else { usual * 2 / 5 }
    :rare_large => if rng.chance(0.02) { 8 * usual } else { usual }
    :in_flight => if rng.chance(0.2) { 3 * usual } else { usual }
  }
}

// How many other jobs start before a failed one is run again.
fn Workload.retry_delay(self) -> Size {
  if self is :in_flight { 100 } else { 0 }
}

data Tally {
  jobs: Int = 0,
  needed: Int = 0,
  granted: Int = 0,
  failed_first: Int = 0,
  quoted_risk: F64 = 0.0,
}

data Try { job: Int, input_size: Amount, need: Amount, grant: Amount, is_retry: Bool, due: Int }

fn Try.run(self) -> Run {
  memory = Usage { grant: @grant, peak: min(@need, @grant), ran_out: @need > @grant }
  Run {
    kind: "job",
    input_size: @input_size,
    usage: Map.of_pairs([("memory", memory)]),
    is_retry: @is_retry,
    job_id: "{@job}",
  }
}

// Each size is about 6% larger than the last.
fn sizes() -> List<Amount> {
  var all: List<Amount> = [largest]
  while all[0] > 256 { all.insert(0, all[0] * 16 / 17) }
  all
}

fn Workload.simulate(self, limit: Int?, seed: Size, edit tally: Tally) {
  var sizer = Adviser.with_limit([Resource("memory", sizes())], limit), rng = random.new(seed)
  var waiting = Deque<Try>()
  for job in 0..@settling + @measured {
    input_size = rng.below(1000)
    need = @need(job, input_size, edit rng)

    // A first job, or one that's refused, is run at the largest size.
    plan = sizer.advise("job", input_size).get("memory") catch _ { none }
    grant = plan?.grant else largest
    waiting.push_front(Try { job, input_size, need, grant, is_retry: false, due: job })
    if job >= @settling {
      tally.jobs += 1
      tally.needed += need
      tally.quoted_risk += plan?.risk else 0.0
      if need > grant { tally.failed_first += 1 }
    }

    while waiting.first()?.due is some(due) and due <= job {
      next = waiting.pop_front() else panic("a try is due")
      sizer.report(next.run())
      if next.job >= @settling { tally.granted += next.grant }
      if next.need <= next.grant { continue }
      larger = sizer.retry(next.run())["memory"].grant catch NoSizeFits(_) { largest }
      waiting.push_back(Try { ..next, grant: larger, is_retry: true, due: job + @retry_delay() })
    }
  }
}

fn Workload.measure(self, limit: Int?) -> Tally {
  var tally = Tally {}
  for seed in 0..histories { @simulate(limit, seed, edit tally) }
  tally
}

fn percent(part: F64, whole: Int) -> Text { "{(100.0 * part / F64(whole)).to_fixed(0)}%" }

fn Tally.waste(self) -> Text { percent(F64(@granted - @needed), @needed) }

fn Tally.failures(self) -> Text { percent(F64(@failed_first), @jobs) }

fn main() {
  limits: List<Int?> = [10, 20, 50, 100, 200, 500, none]
  for limit in limits {
    [steady, doubles, falls, rare, in_flight] =
      Workload.all.map(each => each.measure(limit)) else panic("there are five workloads")
    cells: List<Text> = [
      limit.map(jobs => "{jobs}") else "none",
      "{steady.waste()}, {steady.failures()}",
      doubles.failures(),
      falls.waste(),
      rare.waste(),
      "{percent(in_flight.quoted_risk, in_flight.jobs)}, {in_flight.failures()}",
    ]

    Console.print("| {cells.join(" | ")} |")
    _ = Stdout.flush()
  }
}
