// The terms that the adviser's claims are written in. None of this is built into a program.

part of adviser

spec fn has_duplicates(offered: [Resource]) -> Bool {
  any i in 0..offered.size {
    any j in 0..i { offered[i].name == offered[j].name }
  }
}

spec fn Adviser.limit(self, kind: Text) -> Limit? {
  if @by_kind.get(kind) is some(recall) { recall.limit } else { @usual_limit }
}

spec fn Adviser.journal(self, kind: Text) -> Journal {
  if @by_kind.get(kind) is some(recall) { recall.journal } else { Journal() }
}

spec fn Adviser.ceiling(self, kind: Text, name: Text) -> Int? { @ceilings.get((kind, name)) }

// The resource as this kind may ask for it. Its largest size is the one that the claims below mean.
spec fn Adviser.offered(self, kind: Text, name: Text) -> Resource? {
  whole = try @resources.get(name)
  if @ceiling(kind, name) is some(ceiling) { whole.within(ceiling) } else { whole }
}

// The size is one of the resource's, and isn't above the kind's ceiling.
spec fn Adviser.may_request(self, kind: Text, name: Text, size: Amount) -> Bool {
  @resources.get(name) is some(whole)
    and whole.sizes.has(size)
    and if @ceiling(kind, name) is some(ceiling) { size <= ceiling }
}

spec fn Adviser.may_follow(self, kind: Text, name: Text, plan: Plan) -> Bool {
  @may_request(kind, name, plan.grant)
    and every size in plan.retries { @may_request(kind, name, size) }
}

// Nothing but this kind has changed, and no ceiling has.
spec fn Adviser.differs_only_in(self, kind: Text, before: Adviser) -> Bool {
  identical(@resources, before.resources)
    and @usual_limit == before.usual_limit
    and identical(@ceilings, before.ceilings)
    and every other: Text {
      other == kind or identical(@by_kind.get(other), before.by_kind.get(other))
    }
}

// No run and no limit has changed, though a kind's histories may have been made again.
spec fn Adviser.only_studied(self, kind: Text, before: Adviser) -> Bool {
  @differs_only_in(kind, before)
    and @limit(kind) == before.limit(kind)
    and identical(@journal(kind), before.journal(kind))
}

// The kind's histories hold just what its remembered runs show. The spec functions below read those
// histories, so claims use them only together with this.
spec fn Adviser.is_up_to_date(self, kind: Text) -> Bool { @by_kind.get(kind)?.is_stale != true }

// Only the fits that are kept for this kind may differ.
spec fn Adviser.has_runs_of(self, kind: Text, before: Adviser) -> Bool {
  @only_studied(kind, before)
    and @is_up_to_date(kind) == before.is_up_to_date(kind)
    and every name: Text { identical(@runs(kind, name), before.runs(kind, name)) }
}

spec fn Adviser.runs(self, kind: Text, name: Text) -> Runs? { (try @by_kind.get(kind)).runs(name) }

spec fn Adviser.observations(self, kind: Text, name: Text) -> [Observation] {
  if @runs(kind, name) is some(runs) { runs.observations } else { [] }
}

spec fn first_request(input_size: Amount) -> Request { Request { input: input_size } }

spec fn retry_request(run: Run, usage: Usage) -> Request {
  shortfall = run.observe(usage, 0).need.too_small()
  Request { input: run.input_size, last_try: LastTry { grant: usage.grant, shortfall } }
}

// What a new fit of the kind's runs would answer for one resource. If the kind has none, a retry
// has only its own run to go by, and a first try gets no answer.
spec fn Adviser.fresh(self, kind: Text, name: Text, request: Request) -> Answer? {
  runs = @runs(kind, name) else Runs(try request.own_run(), none)
  fresh_answer(runs, try @offered(kind, name), request)
}

spec fn Adviser.fresh_advice(self, kind: Text, name: Text, input_size: Amount) -> Answer? {
  @fresh(kind, name, first_request(input_size))
}

spec fn Adviser.fresh_retry(self, run: Run, name: Text) -> Answer? {
  @fresh(run.kind, name, retry_request(run, try run.usage.get(name)))
}

// The plan is what a new fit would give. It's of allowed sizes, clears the floors, and isn't for a
// job that should have been refused.
spec fn Adviser.is_right_plan(self, kind: Text, name: Text, request: Request, plan: Plan) -> Bool {
  @fresh(kind, name, request) is some(:plan(fresh))
    and identical(fresh, plan)
    and @offered(kind, name) is some(resource)
    and resource.allows(plan)
    and clears(plan.grant, request.input, resource.largest(), @observations(kind, name))
    and not @is_seen_too_large(kind, name, request.input)
    and not @is_hopeless(kind, name, request.input)
}

// A retry's plan also clears the run that it follows.
spec fn Adviser.is_right_retry(self, run: Run, name: Text, usage: Usage, plan: Plan) -> Bool {
  @is_right_plan(run.kind, name, retry_request(run, usage), plan)
    and @offered(run.kind, name) is some(resource)
    and (if usage.ran_out { plan.grant > usage.grant })
    and plan.grant >= max(usage.peak, min(usage.grant, resource.largest()))
}

// The refusal is what a new fit would give, and has the grounds that its reason states.
spec fn Adviser.is_right_refusal(self, kind: Text, request: Request, refusal: NoSizeFits) -> Bool {
  name = refusal.resource
  @fresh(kind, name, request) is some(:refusal(fresh))
    and identical(fresh, refusal)
    and @offered(kind, name) is some(resource)
    and refusal.largest == resource.largest()
    and match refusal.reason {
      :seen_above(_) => @is_seen_too_large(kind, name, request.input)
        or (request.last_try is some(last) and last.shortfall >= resource.largest())
      :estimated(need) => @is_hopeless(kind, name, request.input)
        and @estimate(kind, name, request.input) == need
        and @may_estimate(kind, name, request.input)
    }
}

// Three jobs of the kind, with no larger an input, still stand as needing more than any size.
spec fn Adviser.is_seen_too_large(self, kind: Text, name: Text, input_size: Int) -> Bool {
  @offered(kind, name) is some(resource)
    and has_three_runaways(input_size, resource.largest(), @observations(kind, name))
}

// The fit of the kind's runs puts the least that this job could need above the largest size.
spec fn Adviser.is_hopeless(self, kind: Text, name: Text, input_size: Amount) -> Bool {
  @offered(kind, name) is some(resource)
    and @runs(kind, name) is some(runs)
    and answer.is_hopeless(runs, input_size, resource.largest())
}

spec fn Adviser.estimate(self, kind: Text, name: Text, input_size: Amount) -> F64? {
  fresh_estimate(try @runs(kind, name), input_size)
}

// However wrong the fit is, it can refuse a job only if some run of the kind has finished, and none
// with as large an input has done so within the largest size.
spec fn Adviser.may_estimate(self, kind: Text, name: Text, input_size: Int) -> Bool {
  @offered(kind, name) is some(resource)
    and @runs(kind, name) is some(runs)
    and runs.any_finished()
    and not has_fitted(input_size, resource.largest(), runs.observations)
}
