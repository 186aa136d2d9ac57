// Helpers for the tests of forgetting and saving. Unless a test changes them, runs are of the kind
// "sweep", with input 1000, and report memory alone.

import adviser { Adviser, Amount, Resource, Run, Usage }

pub fn resources() -> List<Resource> {
  ["memory", "disk"].map(name => Resource(name, [1024, 2048, 4096, 8192, 16_384]))
}

fn run_of(memory: Usage, job_id: Text?) -> Run {
  Run { kind: "sweep", input_size: 1000, usage: Map.of_pairs([("memory", memory)]), job_id }
}

pub fn finish(peak: Amount, job_id: Text? = none) -> Run {
  run_of(Usage { grant: 16_384, peak, ran_out: false }, job_id)
}

pub fn stop(grant: Amount, job_id: Text? = none) -> Run {
  run_of(Usage { grant, peak: grant, ran_out: true }, job_id)
}

pub fn marked(run: Run) -> Run { Run { ..run, is_retry: true } }

pub fn report_all(edit sizer: Adviser, runs: [Run]) {
  for run in runs { sizer.report(run) }
}

pub fn grant_for(edit sizer: Adviser, input_size: Amount) -> Amount {
  sizer.advise("sweep", input_size)["memory"].grant
}
