// What the adviser remembers of one kind of job: its runs, and what they show of each resource.

part of adviser

type Limit = Int where it >= 1

type Recall {
  limit: Limit? = none,
  journal: Journal = Journal(),
  // A history's key is the resource's name. A retry can take the place of another job's run in the
  // fit, so a job can't be taken back out of one. Forgetting drops them all, and they're stale
  // until the next advice makes them again.
  histories: Map<Text, History> = Map(),
  is_stale: Bool = false,
}
  claim if @limit is some(most) { @journal.job_count() <= most }
  claim if @is_stale { @histories.is_empty() } else { are_of(@histories, @journal.reported()) }

// What a journal becomes when a run is reported. Proofs only need it to show that the same journal
// always becomes the same. It's optional because they take a call that doesn't return as none.
fn journal_after(before: Journal, run: Run, limit: Limit?) -> Journal? {
  var journal = before
  journal.add(run)
  if limit is some(most) { _ = journal.forget(most) }
  journal
}

spec fn Recall.runs(self, name: Text) -> Runs? { @histories.get(name)?.runs }

spec fn are_of(histories: Map<Text, History>, reported: [Run]) -> Bool {
  every name: Text { holds(histories.get(name)?.runs, shown_by(reported, name)) }
}

// What some runs show of one resource.
spec data Showing { observations: List<Observation>, ids: List<Text?>, in_fit: List<Observation> }

spec fn holds(runs: Runs?, showing: Showing) -> Bool {
  opaque

  held = runs
    else return showing.observations.is_empty()
      and showing.ids.is_empty()
      and showing.in_fit.is_empty()
  held.observations == showing.observations
    and held.ids == showing.ids
    and held.in_fit == showing.in_fit
}

spec fn shown_by(reported: [Run], name: Text) -> Showing {
  opaque

  claim result.observations.size <= reported.size
  claim every at, seen in result.observations { seen.job <= at }

  run = reported.last() else return Showing { observations: [], ids: [], in_fit: [] }
  shown_by(reported[..reported.size - 1], name).and_by(run, name)
}

// A run that isn't marked as a retry is a job of its own.
pub proof fn unmarked_run_starts_a_job(reported: [Run], run: Run, name: Text) {
  require not run.is_retry and run.usage.has(name) and reported.size < 1 << 48
  claim shown_by(reported + [run], name).observations.last() is some(added)
    and every seen in shown_by(reported, name).observations { seen.job != added.job }
}

spec fn Showing.and_by(self, run: Run, name: Text) -> Showing {
  usage = run.usage.get(name) else return self
  job = Size.of(run.job(@observations, @ids)) else return self
  seen = run.observe(usage, job)
  Showing {
    observations: @observations + [seen],
    ids: @ids + [run.job_id],
    in_fit: in_fit_after(@in_fit, @ids, seen, run.job_id, run.is_retry),
  }
}

fn Recall.add(edit self, run: Run) {
  claim @limit == old @limit
  claim identical(journal_after(old @journal, run, @limit), @journal)
  claim @journal.is_after(old @journal, run, @limit)

  @journal.add(run)
  if @limit is some(most) and @journal.forget(most) > 0 { @is_stale = true }
  if @is_stale { @histories.clear() } else { record(edit @histories, run) }
}

fn Recall.set_limit(edit self, limit: Limit?) {
  claim @limit == limit
  claim @journal.is_cut_from(old @journal, limit)

  if limit is some(most) { _ = @forget(most) }
  @limit = limit
}

fn Recall.forget(edit self, keep: Amount) -> Size {
  gone = @journal.forget(keep)
  if gone > 0 {
    @histories.clear()
    @is_stale = true
  }

  gone
}

fn Recall.refresh(edit self) {
  claim not @is_stale
  claim identical(@journal, old @journal) and @limit == old @limit

  if not @is_stale { return }
  reported = @journal.in_order()
  for at, run in reported {
    invariant are_of(@histories, reported[..at])

    record(edit @histories, run)
  }

  @is_stale = false
}

// Plans one resource within its ceiling. If the resource has no history, a retry goes by its own
// run alone, and a first try gets none.
fn Recall.plan(edit self, whole: Resource, ceiling: Int?, request: Request) -> Plan?
    fails NoSizeFits {
  proved require if ceiling is some(most) { most >= whole.smallest() }
  claim @has_runs_of(old self)

  // This copies the sizes only if there's a ceiling.
  capped = ceiling.map(most => whole.within(most))
  resource = capped else whole
  if edit @histories.get(whole.name) is some(history) {
    return answer.plan_from(edit history, resource, request)
  }

  var own_run_alone = History(try request.own_run(), none)
  answer.plan_from(edit own_run_alone, resource, request)
}

// Only the fits that are kept may differ.
spec fn Recall.has_runs_of(self, other: Recall) -> Bool {
  @limit == other.limit
    and identical(@journal, other.journal)
    and @is_stale == other.is_stale
    and every name: Text { identical(@runs(name), other.runs(name)) }
}

// One resource's runs are those from before, with this one added.
spec fn is_recorded(run: Run, usage: Usage, before: Runs?, after: Runs?) -> Bool {
  now = after else return false
  earlier = before else return identical(now, Runs(run.observe(usage, 0), run.job_id))
  seen = run.observe(usage, run.job(earlier.observations, earlier.ids))
  now.observations == earlier.observations + [seen]
    and now.ids == earlier.ids + [run.job_id]
    and now.in_fit == in_fit_after(earlier.in_fit, earlier.ids, seen, run.job_id, run.is_retry)
}

fn record(edit histories: Map<Text, History>, run: Run) {
  claim every name: Text {
    every before: Showing {
      if holds((old histories).get(name)?.runs, before) {
        holds(histories.get(name)?.runs, before.and_by(run, name))
      }
    }
  }

  for name, usage in run.usage {
    invariant every other: Text {
      if _rest.has(other) or not run.usage.has(other) {
        identical(histories.get(other), (old histories).get(other))
      }
    }

    invariant every done, used in run.usage {
      _rest.has(done)
        or is_recorded(run, used, (old histories).get(done)?.runs, histories.get(done)?.runs)
    }

    if edit histories.get(name) is some(history) {
      history.add(run.observe(usage, history.job_of(run)), run.job_id, run.is_retry)
    } else {
      histories[name] = History(run.observe(usage, 0), run.job_id)
    }
  }
}
