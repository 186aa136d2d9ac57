// Makes runs and advisers for the tests, and for the scripts in test/. Unless a test changes them,
// runs are of the kind "sweep", are unmarked, and report memory alone.

import adviser { Adviser, Amount, Plan, Resource, Run, Usage }

pub const usual_sizes: [Amount; 5] = [1024, 2048, 4096, 8192, 16_384]
pub const largest: Amount = 16_384

pub fn doublings(from: Amount, to: Amount) -> List<Amount> {
  var sizes: List<Amount> = [from]
  while sizes[sizes.size - 1] < to { sizes.push(2 * sizes[sizes.size - 1]) }
  sizes
}

// Memory and disk, each in the usual sizes.
pub fn resources() -> List<Resource> { ["memory", "disk"].map(name => Resource(name, usual_sizes)) }

// What a run with this grant and this need reports.
pub fn used(grant: Amount, need: Amount) -> Usage {
  Usage { grant, peak: min(need, grant), ran_out: need > grant }
}

pub fn fitted(grant: Amount, peak: Amount) -> Usage { Usage { grant, peak, ran_out: false } }

pub fn killed(grant: Amount) -> Usage { Usage { grant, peak: grant, ran_out: true } }

pub fn run_of(input_size: Amount, memory: Usage, disk: Usage? = none, job_id: Text? = none) -> Run {
  var usage = Map<Text, Usage>()
  usage["memory"] = memory
  if disk is some(reported) { usage["disk"] = reported }
  Run { kind: "sweep", input_size, usage, job_id }
}

// A peak above the largest size is from a larger machine than can now be requested.
pub fn finished(input_size: Amount, peak: Amount, job_id: Text? = none) -> Run {
  run_of(input_size, fitted(max(peak, largest), peak), job_id: job_id)
}

pub fn ran_out(input_size: Amount, grant: Amount, job_id: Text? = none) -> Run {
  run_of(input_size, killed(grant), job_id: job_id)
}

pub fn marked(take run: Run) -> Run { Run { ..run, is_retry: true } }

// The same run, but reporting its usage of memory as that of another resource.
pub fn reported_as(name: Str, run: Run) -> Run {
  Run { ..run, usage: Map.of_pairs([(copy name, run.usage["memory"])]) }
}

// A finished job's input and peak.
pub type Job = (Amount, Amount)

pub fn finishes(jobs: [Job]) -> List<Run> { jobs.map(((input, peak)) => finished(input, peak)) }

pub fn report_all(edit sizer: Adviser, runs: [Run]) {
  for run in runs { sizer.report(run) }
}

// Returns an adviser of memory and disk that's been told these runs. The sizes and the penalty are
// for both.
pub fn after(
  runs: [Run],
  sizes: [Amount] = usual_sizes,
  failure_penalty: Amount = 0,
  limit: Int? = none,
) -> Adviser {
  offered = ["memory", "disk"].map(name => Resource(name, sizes, failure_penalty: failure_penalty))
  var sizer = Adviser.with_limit(offered, limit)
  report_all(edit sizer, runs)
  sizer
}

// These give the first advice for memory.
pub fn plan_for(edit sizer: Adviser, input_size: Amount) -> Plan {
  sizer.advise("sweep", input_size)["memory"]
}

pub fn grant_for(edit sizer: Adviser, input_size: Amount) -> Amount {
  plan_for(edit sizer, input_size).grant
}

// Returns the grant if its risk is under a tenth.
pub fn safe_grant_for(edit sizer: Adviser, input_size: Amount) -> Amount? {
  plan = plan_for(edit sizer, input_size)
  if plan.risk < 0.1 { plan.grant } else { none }
}
