// Recommends how much memory, or other capacity, to grant each kind of job.
//
// Report runs as they end, and ask for advice before the next one starts. The advice weighs wasted
// headroom against the cost of failing and running again.
//
// This file has the public calls. Its parts have their failures (failures.stet), a kind's state
// (recall.stet), the terms that claims use (terms.stet) and proofs about several calls
// (proved.stet).

pub module

part failures, proved, recall, terms

import ./amount
import ./answer { Answer, LastTry, Request, clears, fresh_answer, fresh_estimate }
import ./evidence { Observation, has_fitted, has_three_runaways }
import ./history { History, Runs, in_fit_after }
import ./journal { Journal }
import ./resource as resources
import ./run as runs

must only panic explicitly

pub type Amount = amount.Amount
pub type Resource = resources.Resource
pub type Plan = resources.Plan
pub type NoSizes = resources.NoSizes
pub type NoSizeFits = answer.NoSizeFits
pub type Shortage = answer.Shortage
pub type Run = runs.Run
pub type Usage = runs.Usage

pub type Adviser {
  resources: Map<Text, Resource>,
  // This is the limit of any kind that hasn't been given its own.
  usual_limit: Limit? = none,
  by_kind: Map<Text, Recall>,
  // A key is a kind and a resource's name.
  ceilings: Map<(Text, Text), Int> = Map(),
}
  claim every name, resource in @resources { resource.name == name }
  claim every key, ceiling in @ceilings {
    @resources.get(key.1) is some(resource) and ceiling >= resource.smallest()
  }

// Makes an adviser that remembers every job.
pub fn Adviser.new(offered: [Resource]) -> Adviser fails Invalid {
  claim fails == has_duplicates(offered)
  claim if succeeds {
    every name, resource in result.resources { resource.name == name and offered.has(resource) }
  }

  claim if succeeds {
    result.by_kind.is_empty()
      and result.ceilings.is_empty()
      and result.usual_limit is none
      and every resource in offered { result.resources.get(resource.name) == resource }
  }

  var by_name = Map<Text, Resource>()
  for at, resource in offered {
    invariant every name, _ in by_name {
      any j in 0..at { offered[j].name == name }
    }

    if by_name.has(resource.name) { fail :duplicate_resource(resource.name) }
    by_name[resource.name] = resource
  }

  Adviser { resources: by_name, by_kind: Map() }
}

// Makes an adviser that remembers at most `limit` jobs of each kind, or all of them if it's none.
pub fn Adviser.with_limit(offered: [Resource], limit: Int?) -> Adviser
    fails Invalid | InvalidLimit {
  claim (fails InvalidLimit) == (limit is some(jobs) and jobs < 1)
  claim (fails Invalid) == ((limit else 1) >= 1 and has_duplicates(offered))
  claim if succeeds {
    result.by_kind.is_empty() and result.ceilings.is_empty() and result.usual_limit == limit
  }

  claim if succeeds {
    Adviser(offered) returns plain and identical(result.resources, plain.resources)
  }

  usual_limit = checked_limit(limit)
  Adviser { ..Adviser(offered), usual_limit }
}

// Records a run, whether it finished or ran out. It may leave out resources that weren't measured.
// If it takes the kind over its limit, the job whose latest run is oldest is forgotten.
pub fn Adviser.report(edit self, run: Run) fails Invalid {
  claim fails
    == (run.usage.is_empty() or any name, _ in run.usage { not (old @resources).has(name) })
  claim if fails { identical(self, old self) }
  claim @differs_only_in(run.kind, old self) and @limit(run.kind) == (old self).limit(run.kind)
  claim if succeeds {
    @journal(run.kind).is_after((old self).journal(run.kind), run, @limit(run.kind))
      and identical(
        journal_after((old self).journal(run.kind), run, @limit(run.kind)),
        @journal(run.kind),
      )
  }

  @check(run)
  @by_kind.get_or_insert_by(run.kind, () => Recall { limit: @usual_limit }).add(run)
}

// Returns a plan for each resource that the kind's remembered runs report, by the resource's name.
//
// It takes `edit self` only to keep the fit until the next report.
pub fn Adviser.advise(edit self, kind: Str, input_size: Amount) -> Map<Text, Plan>
    fails NoRuns | NoSizeFits {
  claim @only_studied(kind, old self) and @is_up_to_date(kind)

  claim if succeeds {
    every name, plan in result { @is_right_plan(kind, name, first_request(input_size), plan) }
  }

  claim if succeeds {
    every name, _ in @resources { result.has(name) == (@runs(kind, name) is not none) }
  }

  claim if fails NoSizeFits(refusal) { @is_right_refusal(kind, first_request(input_size), refusal) }
  claim (fails NoRuns) == every name, _ in @resources { @runs(kind, name) is none }

  // If several resources are too small, the first is named.
  claim if fails NoSizeFits(refusal) {
    @resources.position(refusal.resource) is some(at) and every earlier in 0..at {
      @fresh_advice(kind, @resources.key_at(earlier), input_size) is not some(:refusal(_))
    }
  }

  @refresh(kind)
  spec refreshed = self
  edit recall = @by_kind.get(kind) else fail NoRuns { kind }
  spec studied = recall
  request = Request { input: input_size }
  var plans = Map<Text, Plan>()
  for name, resource in @resources {
    invariant recall.has_runs_of(studied)
    invariant every planned, plan in plans { refreshed.is_right_plan(kind, planned, request, plan) }
    invariant every done, _ in @resources {
      _rest.has(done) or plans.has(done) or refreshed.runs(kind, done) is none
    }

    prove @resources.position(name) is some(at) and every earlier in 0..at {
      refreshed.fresh_advice(kind, @resources.key_at(earlier), input_size) is not some(:refusal(_))
    }

    prove resource.name == name and identical(recall.runs(name), refreshed.runs(kind, name))
    plan = recall.plan(resource, @ceilings.get((kind, name)), request) catch refusal {
      // A refusal is caught only to give the proof this step.
      prove refusal.resource == name and refreshed.is_right_refusal(kind, request, refusal)
      fail refusal
    }

    plans[name] = plan else continue
  }

  prove every name: Text { identical(@runs(kind, name), refreshed.runs(kind, name)) }
  if plans.is_empty() { fail NoRuns { kind } }
  prove @resources.has(plans.key_at(0)) and @runs(kind, plans.key_at(0)) is not none
  plans
}

// Returns a plan for each resource of a run that ran out, for the job's next try. Whatever ran out
// gets strictly more, and the rest get no less, up to the largest size that the kind may ask for.
// The run's grants needn't have come from the adviser.
//
// This doesn't record the run, so `report` it too.
pub fn Adviser.retry(edit self, run: Run) -> Map<Text, Plan> fails Invalid | NoSizeFits {
  claim @only_studied(run.kind, old self)
  claim (fails Invalid) or @is_up_to_date(run.kind)

  claim if succeeds {
    every name, usage in run.usage {
      result.get(name) is some(plan) and @is_right_retry(run, name, usage, plan)
    }
  }

  claim if succeeds {
    every name, _ in result { run.usage.has(name) }
  }

  claim if fails NoSizeFits(refusal) {
    run.usage.get(refusal.resource) is some(usage)
      and @is_right_refusal(run.kind, retry_request(run, usage), refusal)
  }

  claim if fails NoSizeFits { resource: name, largest, reason: :seen_above(_) } {
    @is_seen_too_large(run.kind, name, run.input_size)
      or (run.usage.get(name) is some(usage)
        and (usage.peak > largest or (usage.ran_out and usage.grant >= largest)))
  }

  claim (fails Invalid)
    == ((every _, usage in run.usage { not usage.ran_out })
      or any name, _ in run.usage { not @resources.has(name) })

  // If several resources are too small, the run's first is named.
  claim if fails NoSizeFits(refusal) {
    run.usage.position(refusal.resource) is some(at) and every earlier in 0..at {
      @fresh_retry(run, run.usage.key_at(earlier)) is not some(:refusal(_))
    }
  }

  @check(run)
  if not run.ran_out() { fail Invalid.nothing_ran_out }
  @refresh(run.kind)
  spec refreshed = self
  var plans = Map<Text, Plan>()
  for name, usage in run.usage {
    invariant @has_runs_of(run.kind, refreshed)
    invariant every planned, _ in plans { run.usage.has(planned) }
    invariant every done, used in run.usage {
      _rest.has(done)
        or (plans.get(done) is some(plan) and refreshed.is_right_retry(run, done, used, plan))
    }

    prove run.usage.position(name) is some(at) and every earlier in 0..at {
      refreshed.fresh_retry(run, run.usage.key_at(earlier)) is some(:plan(_))
    }

    plans[name] = @plan_retry(run, name, usage)
  }

  plans
}

// Gives one kind its own limit, or none. Any jobs over it are forgotten at once.
pub fn Adviser.set_limit(edit self, kind: Str, limit: Int?) fails InvalidLimit {
  claim fails == (limit is some(jobs) and jobs < 1)
  claim if fails { identical(self, old self) }
  claim @differs_only_in(kind, old self)
  claim if succeeds {
    @limit(kind) == limit and @journal(kind).is_cut_from((old self).journal(kind), limit)
  }

  checked = checked_limit(limit)
  @by_kind.get_or_insert_by(kind, () => Recall {}).set_limit(checked)
  @drop_if_like_new(kind)
}

// Sets the most of a resource that a kind may ask for, or takes that ceiling away if it's none. The
// kind is then advised as if the resource had no sizes above the ceiling.
pub fn Adviser.set_ceiling(edit self, kind: Str, resource: Str, ceiling: Int?)
    fails Invalid | InvalidCeiling {
  claim (fails Invalid) == not @resources.has(resource)
  claim (fails InvalidCeiling)
    == (ceiling is some(most)
      and @resources.get(resource) is some(whole)
      and every size in whole.sizes { size > most })
  claim if fails { identical(self, old self) }
  claim if succeeds { @ceiling(kind, resource) == ceiling }
  claim identical(self, Adviser { ..old self, ceilings: @ceilings })
  claim every other: Text {
    every name: Text {
      (other == kind and name == resource)
        or @ceiling(other, name) == (old self).ceiling(other, name)
    }
  }

  whole = @resources.get(resource) else fail Invalid.unknown_resource(resource)
  smallest = whole.smallest()
  if ceiling is some(most) {
    if most < smallest { fail InvalidCeiling { resource, ceiling: most, smallest } }
    @ceilings[(kind, resource)] = most
  } else {
    @ceilings.swap_remove((kind, resource))
  }
}

// Forgets all but the `keep` jobs of a kind whose latest runs were reported last, and returns how
// many went. The kind keeps its limit and its ceilings.
pub fn Adviser.forget(edit self, kind: Str, keep: Amount = 0) -> ignorable Size {
  claim @differs_only_in(kind, old self) and @limit(kind) == (old self).limit(kind)
  claim @journal(kind).is_cut_from((old self).journal(kind), keep)
  claim result == (old self).journal(kind).job_count() - @journal(kind).job_count()

  edit recall = @by_kind.get(kind) else return 0
  gone = recall.forget(keep)
  @drop_if_like_new(kind)
  gone
}

// Returns the kinds that have remembered runs, sorted by name.
pub fn Adviser.kinds(self) -> List<Text> {
  claim result.is_sorted()
  claim every kind: Text { result.has(kind) == not @journal(kind).reported().is_empty() }

  @by_kind.keys().filter(kind => not @by_kind[kind].journal.is_empty()).sorted()
}

// Returns a kind's remembered runs, as they were reported and in that order. Reporting them to a
// new adviser with the same resources, limits and ceilings restores the kind.
pub fn Adviser.runs_of(self, kind: Str) -> List<Run> {
  claim identical(result, @journal(kind).reported())

  if @by_kind.get(kind) is some(recall) { recall.journal.in_order() } else { [] }
}

fn checked_limit(limit: Int?) -> Limit? fails InvalidLimit {
  jobs = try limit
  Limit.of(jobs) else fail InvalidLimit { limit: jobs }
}

fn Adviser.check(self, run: Run) fails Invalid {
  if run.usage.is_empty() { fail :no_usage }
  for name, _ in run.usage {
    if not @resources.has(name) { fail :unknown_resource(name) }
  }
}

fn Adviser.refresh(edit self, kind: Str) {
  claim @only_studied(kind, old self) and @is_up_to_date(kind)

  if edit @by_kind.get(kind) is some(recall) { recall.refresh() }
}

fn Adviser.plan_retry(edit self, run: Run, name: Text, usage: Usage) -> Plan fails NoSizeFits {
  proved require run.usage.get(name) == usage
  claim @has_runs_of(run.kind, old self)
  claim if succeeds { (old self).is_right_retry(run, name, usage, result) }
  claim if fails NoSizeFits(refusal) {
    refusal.resource == name
      and (old self).is_right_refusal(run.kind, retry_request(run, usage), refusal)
  }

  resource = @resources.get(name) else panic("the run's resources were checked")
  ceiling = @ceilings.get((run.kind, name))
  last_try = LastTry { grant: usage.grant, shortfall: run.observe(usage, 0).need.too_small() }
  request = Request { input: run.input_size, last_try }
  plan = if edit @by_kind.get(run.kind) is some(recall) {
    recall.plan(resource, ceiling, request)
  } else {
    var no_runs = Recall {}
    no_runs.plan(resource, ceiling, request)
  }

  plan else panic("a retry can go by its own run")
}

// A kind with no runs takes memory only if it has a limit of its own.
fn Adviser.drop_if_like_new(edit self, kind: Str) {
  if @by_kind.get(kind) is some(recall)
      and recall.journal.is_empty()
      and recall.limit == @usual_limit {
    @by_kind.swap_remove(kind)
  }
}
