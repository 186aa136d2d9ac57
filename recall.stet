// What the adviser remembers of one kind of job: its runs, and what they show of each resource.

part of adviser

// A history's key is the resource's name.
type Recall { reported: List<Run> = [], histories: Map<Text, History> = Map() }

spec fn Recall.runs(self, name: Text) -> Runs? { @histories.get(name)?.runs }

fn Recall.add(edit self, run: Run) {
  @reported.push(run)
  record(edit @histories, run)
}

fn record(edit histories: Map<Text, History>, run: Run) {
  claim every name, usage in run.usage {
    is_recorded(run, usage, (old histories).get(name)?.runs, histories.get(name)?.runs)
  }

  claim every name: Text {
    run.usage.has(name) or identical(histories.get(name), (old histories).get(name))
  }

  for name, usage in run.usage {
    if edit histories.get(name) is some(history) {
      history.add(run.observe(usage, history.job_of(run)), run.job_id, run.is_retry)
    } else {
      histories[name] = History(run.observe(usage, 0), run.job_id)
    }
  }
}
