// Helpers for tests that go by finished jobs alone. A job is an input and a peak.

import adviser { Adviser, Amount, Plan, Resource, Run, Usage }

pub type Job = (Amount, Amount)

pub fn doublings(smallest: Amount, largest: Amount) -> List<Amount> {
  var sizes: List<Amount> = [smallest]
  while sizes[sizes.size - 1] < largest { sizes.push(2 * sizes[sizes.size - 1]) }
  sizes
}

pub fn after(jobs: [Job], sizes: [Amount], failure_penalty: Amount = 0) -> Adviser {
  var sizer = Adviser([Resource("memory", sizes, failure_penalty: failure_penalty)])
  for job in jobs { finish(edit sizer, job, sizes[sizes.size - 1]) }
  sizer
}

pub fn finish(edit sizer: Adviser, job: Job, grant: Amount) {
  memory = Usage { grant, peak: job.1, ran_out: false }
  sizer.report(Run { kind: "job", input_size: job.0, usage: Map.of_pairs([("memory", memory)]) })
}

pub fn plan_for(edit sizer: Adviser, input_size: Amount) -> Plan {
  sizer.advise("job", input_size)["memory"]
}

// Expects this grant, with a risk under a tenth.
pub fn expect_safe(edit sizer: Adviser, input_size: Amount, grant: Amount) {
  plan = plan_for(edit sizer, input_size)
  expect plan.grant == grant and plan.risk < 0.1
}
