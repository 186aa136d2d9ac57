// What the adviser remembers of one kind of job: its runs, and what they show of each resource.

part of adviser

type Limit = Int where it >= 1

type Recall {
  limit: Limit? = none,
  journal: Journal = Journal(),
  // A history's key is the resource's name. A retry can take the place of another job's run in the
  // fit, so a job can't be taken back out of one. Forgetting drops them all, and they're stale
  // until the next advice makes them again.
  histories: Map<Text, History> = Map(),
  is_stale: Bool = false,
}

spec fn Recall.runs(self, name: Text) -> Runs? { @histories.get(name)?.runs }

fn Recall.add(edit self, run: Run) {
  @journal.add(run)
  if @limit is some(most) { _ = @forget(most) }
  if not @is_stale { record(edit @histories, run) }
}

fn Recall.set_limit(edit self, limit: Limit?) {
  @limit = limit
  if limit is some(most) { _ = @forget(most) }
}

fn Recall.forget(edit self, keep: Amount) -> Size {
  gone = @journal.forget(keep)
  if gone > 0 {
    @histories.clear()
    @is_stale = true
  }

  gone
}

fn Recall.refresh(edit self) {
  if not @is_stale { return }
  for run in @journal.in_order() { record(edit @histories, run) }
  @is_stale = false
}

fn record(edit histories: Map<Text, History>, run: Run) {
  claim every name, usage in run.usage {
    is_recorded(run, usage, (old histories).get(name)?.runs, histories.get(name)?.runs)
  }

  claim every name: Text {
    run.usage.has(name) or identical(histories.get(name), (old histories).get(name))
  }

  for name, usage in run.usage {
    if edit histories.get(name) is some(history) {
      history.add(run.observe(usage, history.job_of(run)), run.job_id, run.is_retry)
    } else {
      histories[name] = History(run.observe(usage, 0), run.job_id)
    }
  }
}
