// Tests that the remembered runs can be saved, and restore a kind after a restart.

import json

import adviser { Adviser, Amount, Run, Usage }

import ./sweeps { finish, resources }

test "the kinds that have runs are listed by name" {
  var sizer = Adviser(resources())
  expect sizer.kinds().is_empty() and sizer.runs_of("sweep").is_empty()
  for kind in ["sweep", "nightly", "Zip", "sweep", ""] { sizer.report(Run { ..finish(900), kind }) }
  expect sizer.report(Run { ..finish(900), kind: "refused", usage: Map() }) fails :no_usage
  expect sizer.kinds() == ["", "Zip", "nightly", "sweep"]
  expect sizer.runs_of("sweep").size == 2 and sizer.runs_of("refused").is_empty()
}

data Report { input_size: Amount, disk: Usage?, memory: Usage, is_retry: Bool, job_id: Text? }

fn Report.run(self) -> Run {
  var usage = Map<Text, Usage>()
  if @disk is some(disk) { usage["disk"] = disk }
  usage["memory"] = @memory
  Run { kind: "job", input_size: @input_size, usage, is_retry: @is_retry, job_id: @job_id }
}

test "runs come back exactly as they were reported, and in that order" (reports: List<Report>) {
  var sizer = Adviser(resources())
  runs = reports.map(report => report.run())
  for run in runs { sizer.report(run) }

  // Unlike `==`, the text shows the order of a run's resources.
  expect json.encode(sizer.runs_of("job")) == json.encode(runs)
}
