// Recommends how much memory, or other capacity, to grant each kind of job.
//
// Report runs as they end, and ask for advice before the next one starts. The advice weighs wasted
// headroom against the cost of failing and running again.

pub module

part kinds, recall

import ./amount
import ./evidence { Observation, has_fitted, has_three_runaways }
import ./history { Answer, History, Runs, clears, jobs_after }
import ./journal { Journal }
import ./resource as resources
import ./run as runs

must only panic explicitly

pub type Amount = amount.Amount
pub type Resource = resources.Resource
pub type Plan = resources.Plan
pub type NoSizes = resources.NoSizes
pub type NoSizeFits = resources.NoSizeFits
pub type Shortage = resources.Shortage
pub type Run = runs.Run
pub type Usage = runs.Usage

// No run of this kind is remembered, so there's nothing to base advice on.
pub data NoRuns { kind: Text }

NoRuns is Shown {
  fn text(self) -> Text { "no runs of {@kind} have been reported" }
}

// The caller's mistake. The call changed nothing.
pub type Invalid = duplicate_resource(Text) | unknown_resource(Text) | no_usage | nothing_ran_out

Invalid is Shown {
  fn text(self) -> Text {
    match self {
      :duplicate_resource(name) => "two resources are named {name}"
      :unknown_resource(name) => "no resource is named {name}"
      :no_usage => "the run gives no resource's usage"
      :nothing_ran_out => "the run needs no retry, since nothing ran out"
    }
  }
}

// The caller asked to remember fewer than one job. The call changed nothing. This isn't a case of
// `Invalid`, so that a match on those needn't change.
pub data InvalidLimit { limit: Int }

InvalidLimit is Shown {
  fn text(self) -> Text { "a limit must be at least 1 job, and not {@limit}" }
}

fn checked_limit(limit: Int?) -> Limit? fails InvalidLimit {
  jobs = try limit
  Limit.of(jobs) else fail InvalidLimit { limit: jobs }
}

pub type Adviser {
  resources: Map<Text, Resource>,
  // This is the limit of any kind that hasn't been given its own.
  usual_limit: Limit? = none,
  by_kind: Map<Text, Recall>,
}
  claim every name, resource in @resources { resource.name == name }

// Makes an adviser that remembers every job.
pub fn Adviser.new(offered: [Resource]) -> Adviser fails Invalid {
  claim fails == any i in 0..offered.size {
    any j in 0..i { offered[i].name == offered[j].name }
  }

  claim if succeeds {
    every name, resource in result.resources { resource.name == name and offered.has(resource) }
  }

  claim if succeeds {
    result.by_kind.is_empty()
      and every resource in offered { result.resources.get(resource.name) == resource }
  }

  var by_name = Map<Text, Resource>()
  for at, resource in offered {
    invariant every name, _ in by_name {
      any j in 0..at { offered[j].name == name }
    }

    if by_name.has(resource.name) { fail :duplicate_resource(resource.name) }
    by_name[resource.name] = resource
  }

  Adviser { resources: by_name, by_kind: Map() }
}

// Makes an adviser that remembers at most `limit` jobs of each kind, or all of them if it's none.
pub fn Adviser.with_limit(offered: [Resource], limit: Int?) -> Adviser
    fails Invalid | InvalidLimit {
  Adviser { ..Adviser(offered), usual_limit: checked_limit(limit) }
}

spec fn Adviser.runs(self, kind: Text, name: Text) -> Runs? { (try @by_kind.get(kind)).runs(name) }

spec fn Adviser.observations(self, kind: Text, name: Text) -> [Observation] {
  if @runs(kind, name) is some(runs) { runs.observations } else { [] }
}

// One resource's runs are those from before, with this one added.
spec fn is_recorded(run: Run, usage: Usage, before: Runs?, after: Runs?) -> Bool {
  opaque

  now = after else return false
  earlier = before else return identical(now, Runs(run.observe(usage, 0), run.job_id))
  seen = run.observe(usage, run.job(earlier.observations, earlier.ids))
  now.observations == earlier.observations + [seen]
    and now.ids == earlier.ids + [run.job_id]
    and now.jobs == jobs_after(earlier.jobs, earlier.ids, seen, run.job_id, run.is_retry)
}

// What a new fit of the kind's runs would advise for one resource.
spec fn Adviser.fresh_advice(self, kind: Text, name: Text, input_size: Amount) -> Answer? {
  (try @runs(kind, name)).answer(try @resources.get(name), input_size, -1, 0)
}

// The same for a retry, which has only its own run to go by if the kind has no others.
spec fn Adviser.fresh_retry(self, run: Run, name: Text) -> Answer? {
  usage = try run.usage.get(name)
  seen = run.observe(usage, 0)
  runs = @runs(run.kind, name) else Runs(seen, run.job_id)
  runs.answer(try @resources.get(name), run.input_size, seen.need.too_small(), usage.grant)
}

// Three jobs of the kind, with no larger an input, still stand as needing more than any size.
spec fn Adviser.is_seen_too_large(self, kind: Text, name: Text, input_size: Int) -> Bool {
  @resources.get(name) is some(resource)
    and has_three_runaways(input_size, resource.largest(), @observations(kind, name))
}

// The fit of the kind's runs puts the least that this job could need above the largest size.
spec fn Adviser.is_hopeless(self, kind: Text, name: Text, input_size: Amount) -> Bool {
  @resources.get(name) is some(resource)
    and @runs(kind, name) is some(runs)
    and runs.is_hopeless(input_size, resource.largest())
}

spec fn Adviser.estimate(self, kind: Text, name: Text, input_size: Amount) -> F64? {
  (try @runs(kind, name)).estimate(input_size)
}

// However wrong the fit is, it can refuse a job only if some run of the kind has finished, and none
// with as large an input has done so within the largest size.
spec fn Adviser.may_estimate(self, kind: Text, name: Text, input_size: Int) -> Bool {
  @resources.get(name) is some(resource)
    and @runs(kind, name) is some(runs)
    and runs.any_finished()
    and not has_fitted(input_size, resource.largest(), runs.observations)
}

// Records a run, whether it finished or ran out. It may leave out resources that weren't measured.
// If it takes the kind over its limit, the job whose latest run is oldest is forgotten.
pub fn Adviser.report(edit self, run: Run) fails Invalid {
  claim fails
    == (run.usage.is_empty() or any name, _ in run.usage { not (old @resources).has(name) })
  claim if fails { identical(self, old self) }
  claim identical(@resources, old @resources)
  claim if succeeds {
    every name, usage in run.usage {
      is_recorded(run, usage, (old self).runs(run.kind, name), @runs(run.kind, name))
    }
  }

  // A run that isn't marked as a retry is a job of its own.
  claim if succeeds and not run.is_retry {
    every name, _ in run.usage {
      @observations(run.kind, name).last() is some(added)
        and every seen in (old self).observations(run.kind, name) { seen.job != added.job }
    }
  }

  claim every key: (Text, Text) {
    (key.0 == run.kind and run.usage.has(key.1))
      or identical(@runs(key.0, key.1), (old self).runs(key.0, key.1))
  }

  claim every kind: Text {
    kind == run.kind or identical(@by_kind.get(kind), (old @by_kind).get(kind))
  }

  @check(run)
  @by_kind.get_or_insert_by(run.kind, () => Recall { limit: @usual_limit }).add(run)
}

fn Adviser.check(self, run: Run) fails Invalid {
  if run.usage.is_empty() { fail :no_usage }
  for name, _ in run.usage {
    if not @resources.has(name) { fail :unknown_resource(name) }
  }
}

// Returns a plan for each resource that the kind's remembered runs report, by the resource's name.
//
// It takes `edit self` only to keep the fit until the next report.
pub fn Adviser.advise(edit self, kind: Str, input_size: Amount) -> Map<Text, Plan>
    fails NoRuns | NoSizeFits {
  claim identical(@resources, old @resources)
  claim every key: (Text, Text) {
    identical(@runs(key.0, key.1), (old self).runs(key.0, key.1))
  }

  claim if succeeds {
    every name, plan in result {
      @resources.get(name) is some(resource)
        and resource.allows(plan)
        and clears(plan.grant, input_size, resource.largest(), (old self).observations(kind, name))
    }
  }

  claim if fails NoSizeFits { resource: name, reason: :seen_above(_), .. } {
    (old self).is_seen_too_large(kind, name, input_size)
  }

  claim if fails NoSizeFits { resource: name, reason: :estimated(need), .. } {
    (old self).is_hopeless(kind, name, input_size)
      and (old self).estimate(kind, name, input_size) == need
      and (old self).may_estimate(kind, name, input_size)
  }

  claim if succeeds {
    every name, _ in result {
      not (old self).is_seen_too_large(kind, name, input_size)
        and not (old self).is_hopeless(kind, name, input_size)
    }
  }

  claim if succeeds {
    every name, _ in @resources {
      result.has(name) == ((old self).runs(kind, name) is not none)
    }
  }

  claim (fails NoRuns) == every name, _ in @resources { (old self).runs(kind, name) is none }

  // Each plan or refusal is the one that a new fit of this kind's runs would give.
  claim if succeeds {
    every name, plan in result {
      (old self).fresh_advice(kind, name, input_size) is some(:plan(fresh))
        and identical(fresh, plan)
    }
  }

  claim if fails NoSizeFits(refusal) {
    (old self).fresh_advice(kind, refusal.resource, input_size) is some(:refusal(fresh))
      and identical(fresh, refusal)
  }

  // If several resources are too small, the first is named.
  claim if fails NoSizeFits(refusal) {
    @resources.position(refusal.resource) is some(at) and every earlier in 0..at {
      (old self).fresh_advice(kind, @resources.key_at(earlier), input_size) is not some(:refusal(_))
    }
  }

  edit recall = @by_kind.get(kind) else fail NoRuns { kind }
  recall.refresh()
  var plans = Map<Text, Plan>()
  for name, resource in @resources {
    invariant every planned, _ in plans { (old self).runs(kind, planned) is not none }

    edit history = recall.histories.get(name) else continue
    plans[name] = history.plan(resource, input_size)
  }

  if plans.is_empty() { fail NoRuns { kind } }
  plans
}

// Returns a plan for each resource of a run that ran out, for the job's next try. Whatever ran out
// gets strictly more, and the rest get no less. The run's grants needn't have come from the
// adviser.
//
// This doesn't record the run, so `report` it too.
pub fn Adviser.retry(edit self, run: Run) -> Map<Text, Plan> fails Invalid | NoSizeFits {
  claim identical(@resources, old @resources)
  claim every key: (Text, Text) {
    identical(@runs(key.0, key.1), (old self).runs(key.0, key.1))
  }

  claim if succeeds {
    every name, usage in run.usage {
      result.get(name) is some(plan)
        and @resources.get(name) is some(resource)
        and resource.allows(plan)
        and (if usage.ran_out { plan.grant > usage.grant })
        and plan.grant >= max(usage.peak, min(usage.grant, resource.largest()))
        and clears(
          plan.grant,
          run.input_size,
          resource.largest(),
          (old self).observations(run.kind, name),
        )
    }
  }

  claim if fails NoSizeFits { resource: name, reason: :seen_above(_), .. } {
    (old self).is_seen_too_large(run.kind, name, run.input_size)
      or (run.usage.get(name) is some(usage)
        and @resources.get(name) is some(resource)
        and (usage.peak > resource.largest()
          or (usage.ran_out and usage.grant >= resource.largest())))
  }

  claim if fails NoSizeFits { resource: name, reason: :estimated(need), .. } {
    (old self).is_hopeless(run.kind, name, run.input_size)
      and (old self).estimate(run.kind, name, run.input_size) == need
      and (old self).may_estimate(run.kind, name, run.input_size)
  }

  claim if succeeds {
    every name, _ in run.usage {
      not (old self).is_seen_too_large(run.kind, name, run.input_size)
        and not (old self).is_hopeless(run.kind, name, run.input_size)
    }
  }

  claim if succeeds {
    every name, _ in result { run.usage.has(name) }
  }

  claim (fails Invalid)
    == ((every _, usage in run.usage { not usage.ran_out })
      or any name, _ in run.usage { not @resources.has(name) })

  // Each plan or refusal is the one that a new fit of this kind's runs would give.
  claim if succeeds {
    every name, plan in result {
      (old self).fresh_retry(run, name) is some(:plan(fresh)) and identical(fresh, plan)
    }
  }

  claim if fails NoSizeFits(refusal) {
    (old self).fresh_retry(run, refusal.resource) is some(:refusal(fresh))
      and identical(fresh, refusal)
  }

  // If several resources are too small, the run's first is named.
  claim if fails NoSizeFits(refusal) {
    run.usage.position(refusal.resource) is some(at) and every earlier in 0..at {
      (old self).fresh_retry(run, run.usage.key_at(earlier)) is not some(:refusal(_))
    }
  }

  @check(run)
  if not run.ran_out() { fail Invalid.nothing_ran_out }
  var new_kind = Recall {}
  edit recall = @by_kind.get(run.kind) else new_kind
  recall.refresh()
  var plans = Map<Text, Plan>()
  for name, usage in run.usage {
    // This makes the proof of which resource is named much quicker.
    invariant every at in 0..run.usage.size {
      _rest.has(run.usage.key_at(at))
        or (old self).fresh_retry(run, run.usage.key_at(at)) is some(:plan(_))
    }

    invariant every key: (Text, Text) {
      identical(@runs(key.0, key.1), (old self).runs(key.0, key.1))
    }

    invariant every done, _ in run.usage {
      _rest.has(done)
        or (not (old self).is_seen_too_large(run.kind, done, run.input_size)
          and not (old self).is_hopeless(run.kind, done, run.input_size))
    }

    resource = @resources.get(name) else panic("the run's resources were checked")
    seen = run.observe(usage, 0)
    var this_run_alone = History(seen, run.job_id)
    edit history = recall.histories.get(name) else this_run_alone
    prove if (old self).runs(run.kind, name) is some(runs) { identical(history.runs, runs) }
    plans[name] = history.plan(resource, run.input_size, seen.need.too_small(), usage.grant)
    prove not (old self).is_seen_too_large(run.kind, name, run.input_size)
    prove not (old self).is_hopeless(run.kind, name, run.input_size)
  }

  plans
}

// Gives one kind its own limit, or none. Any jobs over it are forgotten at once.
pub fn Adviser.set_limit(edit self, kind: Str, limit: Int?) fails InvalidLimit {
  checked = checked_limit(limit)
  @by_kind.get_or_insert_by(kind, () => Recall {}).set_limit(checked)
  @drop_if_like_new(kind)
}

// Forgets all but the `keep` jobs of a kind whose latest runs were reported last, and returns how
// many went. The kind keeps its limit.
pub fn Adviser.forget(edit self, kind: Str, keep: Amount = 0) -> ignorable Size {
  edit recall = @by_kind.get(kind) else return 0
  gone = recall.forget(keep)
  @drop_if_like_new(kind)
  gone
}

// A kind with no runs takes memory only if it has a limit of its own.
fn Adviser.drop_if_like_new(edit self, kind: Str) {
  if @by_kind.get(kind) is some(recall)
      and recall.journal.is_empty()
      and recall.limit == @usual_limit {
    @by_kind.swap_remove(kind)
  }
}

// Returns the kinds that have remembered runs, sorted by name.
pub fn Adviser.kinds(self) -> List<Text> {
  @by_kind.keys().filter(kind => not @by_kind[kind].journal.is_empty()).sorted()
}

// Returns a kind's remembered runs, as they were reported and in that order. Reporting them to a
// new adviser with the same resources and limits restores the kind.
pub fn Adviser.runs_of(self, kind: Str) -> List<Run> {
  if @by_kind.get(kind) is some(recall) { recall.journal.in_order() } else { [] }
}
