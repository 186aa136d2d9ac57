// Tests that the remembered runs can be saved, and restore a kind after a restart.

import json

import adviser { Adviser, Amount, Run, Usage }

import ./helpers { finished, marked, ran_out, report_all, resources }

test "the kinds that have runs are listed by name" {
  var sizer = Adviser(resources())
  expect sizer.kinds().is_empty() and sizer.runs_of("sweep").is_empty()
  for kind in ["sweep", "nightly", "Zip", "sweep", ""] {
    sizer.report(Run { ..finished(1000, 900), kind })
  }

  expect sizer.report(Run { ..finished(1000, 900), kind: "refused", usage: Map() }) fails :no_usage
  expect sizer.kinds() == ["", "Zip", "nightly", "sweep"]
  expect sizer.runs_of("sweep").size == 2 and sizer.runs_of("refused").is_empty()
}

data Report { input_size: Amount, disk: Usage?, memory: Usage, is_retry: Bool, job_id: Text? }

fn Report.run(self) -> Run {
  var usage = Map<Text, Usage>()
  if @disk is some(disk) { usage["disk"] = disk }
  usage["memory"] = @memory
  Run { kind: "job", input_size: @input_size, usage, is_retry: @is_retry, job_id: @job_id }
}

test "runs come back exactly as they were reported, and in that order" (reports: List<Report>) {
  var sizer = Adviser(resources())
  runs = reports.map(report => report.run())
  for run in runs { sizer.report(run) }

  // Unlike `==`, the text shows the order of a run's resources.
  expect json.encode(sizer.runs_of("job")) == json.encode(runs)
}

test "a restored adviser goes on to answer and forget as the first does" {
  var first = Adviser.with_limit(resources(), 2), restored = Adviser.with_limit(resources(), 2)
  report_all(edit first, [
    ran_out(1000, 2048, "a"),
    finished(1000, 900, "b"),
    marked(ran_out(1000, 4096, "a")),
  ])
  saved = json.decode<List<Run>>(json.encode(first.runs_of("sweep")))
  expect saved.size == 3
  report_all(edit restored, saved)

  later = [finished(1000, 900, "c"), marked(finished(1000, 6000, "a"))]
  report_all(edit first, later)
  report_all(edit restored, later)
  expect first.runs_of("sweep")
    == [ran_out(1000, 2048, "a"), marked(ran_out(1000, 4096, "a")), later[0], later[1]]
  expect restored.runs_of("sweep") == first.runs_of("sweep")
  expect restored.advise("sweep", 1000) == first.advise("sweep", 1000)
}
