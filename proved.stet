// Proves that a kind's answers depend on its remembered runs and ceilings alone. Nothing calls
// these functions, which are here to make claims about several real calls.
//
// Take two advisers with the same resources and the same limit and ceilings for one kind, and give
// both the same reports of it. Whatever else either is asked, or told about other kinds, they still
// agree on that kind. And any two with the same ceilings that remember the same runs give the same
// answers, even if one is new and the other has forgotten many more.

part of adviser

// The advisers have the same resources, and the same limit, ceilings and jobs of this kind. They
// may differ in other kinds, and in the fits that they've kept.
spec fn agree_on(kind: Text, a: Adviser, b: Adviser) -> Bool {
  identical(a.resources, b.resources)
    and (every name: Text { a.ceiling(kind, name) == b.ceiling(kind, name) })
    and a.limit(kind) == b.limit(kind)
    and identical(a.journal(kind), b.journal(kind))
}

// This asks less, since they may also have different limits, and have forgotten different jobs.
spec fn remember_alike(kind: Text, a: Adviser, b: Adviser) -> Bool {
  identical(a.resources, b.resources)
    and (every name: Text { a.ceiling(kind, name) == b.ceiling(kind, name) })
    and identical(a.journal(kind).reported(), b.journal(kind).reported())
}

proof fn same_runs_make_same_histories(kind: Text, a: Adviser, b: Adviser) {
  claim if remember_alike(kind, a, b) and a.is_up_to_date(kind) and b.is_up_to_date(kind) {
    every name: Text { identical(a.runs(kind, name), b.runs(kind, name)) }
  }
}

proof fn same_ceilings_make_same_advice(kind: Text, input_size: Amount, a: Adviser, b: Adviser) {
  claim if remember_alike(kind, a, b) and a.is_up_to_date(kind) and b.is_up_to_date(kind) {
    every name: Text {
      identical(a.fresh_advice(kind, name, input_size), b.fresh_advice(kind, name, input_size))
    }
  }

  same_runs_make_same_histories(kind, a, b)
}

fn new_advisers_agree(offered: [Resource], limit: Int?, kind: Text) -> ProofOnly<Bool>
    fails Invalid | InvalidLimit {
  claim if succeeds { result }

  plain = Adviser(offered)
  a = Adviser.with_limit(offered, limit)
  b = Adviser.with_limit(offered, limit)
  proof_only(agree_on(kind, a, b) and (limit is not none or agree_on(kind, a, plain)))
}

fn report_to_both(edit a: Adviser, edit b: Adviser, run: Run) {
  claim if agree_on(run.kind, old a, old b) { agree_on(run.kind, a, b) }

  a.report(run) catch _ {}
  b.report(run) catch _ {}
}

fn report_another_kind(edit a: Adviser, run: Run) {
  claim every kind: Text { kind == run.kind or agree_on(kind, a, old a) }

  a.report(run) catch _ {}
}

fn trim_another_kind(edit a: Adviser, other: Text, limit: Int?, keep: Amount) {
  claim every kind: Text { kind == other or agree_on(kind, a, old a) }

  a.set_limit(other, limit) catch _ {}
  a.forget(other, keep)
}

fn cap_both(edit a: Adviser, edit b: Adviser, kind: Text, name: Text, ceiling: Int?) {
  claim if agree_on(kind, old a, old b) { agree_on(kind, a, b) }
  claim if remember_alike(kind, old a, old b) { remember_alike(kind, a, b) }

  a.set_ceiling(kind, name, ceiling) catch _ {}
  b.set_ceiling(kind, name, ceiling) catch _ {}
}

fn cap_another_kind(edit a: Adviser, other: Text, name: Text, ceiling: Int?) {
  claim every kind: Text { kind == other or agree_on(kind, a, old a) }

  a.set_ceiling(other, name, ceiling) catch _ {}
}

// While one adviser has a ceiling, both are told of a run, and that one is asked for advice.
fn cap_one_for_a_while(edit a: Adviser, edit b: Adviser, name: Text, ceiling: Int, run: Run) {
  claim if agree_on(run.kind, old a, old b) and (old b).ceiling(run.kind, name) is none {
    agree_on(run.kind, a, b)
  }

  a.set_ceiling(run.kind, name, ceiling) catch _ {}
  a.report(run) catch _ {}
  b.report(run) catch _ {}
  _ = a.advise(run.kind, run.input_size) catch _ {}
  _ = a.retry(run) catch _ {}
  a.set_ceiling(run.kind, name, none) catch _ {}
}

// Tells a new adviser only the runs of one kind.
fn new_adviser_told(offered: [Resource], kind: Text, runs: [Run]) -> Adviser fails Invalid {
  require every run in runs { run.kind == kind }
  claim if succeeds { identical(result.journal(kind).reported(), runs) }
  claim if succeeds {
    Adviser(offered) returns plain
      and identical(result.resources, plain.resources)
      and result.ceilings.is_empty()
  }

  var told = Adviser(offered)
  for at, run in runs {
    invariant told.limit(kind) is none and identical(told.journal(kind).reported(), runs[..at])

    told.report(run)
  }

  told
}

fn ask_anything(edit a: Adviser, kind: Text, input_size: Amount, run: Run) {
  claim every any_kind: Text { agree_on(any_kind, a, old a) }

  _ = a.advise(kind, input_size) catch _ {}
  _ = a.retry(run) catch _ {}
}

// A refusal is compared too, with its resource, reason and amount.
type Outcome = plans(Map<Text, Plan>) | refusal(NoSizeFits) | no_runs | invalid

spec fn is_same(a: Outcome, b: Outcome) -> Bool {
  if a is :plans(plans) and b is :plans(others) {
    every name: Text { identical(plans.get(name), others.get(name)) }
  } else {
    identical(a, b)
  }
}

fn advise_both(edit a: Adviser, edit b: Adviser, kind: Text, input: Amount) -> (Outcome, Outcome) {
  claim if remember_alike(kind, old a, old b) { is_same(result.0, result.1) }

  outcomes = (advice_of(edit a, kind, input), advice_of(edit b, kind, input))
  proof same_runs_make_same_histories(kind, a, b)
  proof same_ceilings_make_same_advice(kind, input, a, b)
  prove if remember_alike(kind, a, b)
      and outcomes.0 is :refusal(one)
      and outcomes.1 is :refusal(other) {
    one.resource == other.resource
  }

  outcomes
}

inline fn advice_of(edit adviser: Adviser, kind: Text, input_size: Amount) -> Outcome {
  plans = adviser.advise(kind, input_size) catch problem {
    return match problem {
      NoSizeFits(refusal) => :refusal(refusal)
      NoRuns(_) => :no_runs
    }
  }

  :plans(plans)
}

fn retry_both(edit a: Adviser, edit b: Adviser, run: Run) -> (Outcome, Outcome) {
  claim if remember_alike(run.kind, old a, old b) { is_same(result.0, result.1) }

  outcomes = (retry_of(edit a, run), retry_of(edit b, run))
  proof same_runs_make_same_histories(run.kind, a, b)
  outcomes
}

inline fn retry_of(edit adviser: Adviser, run: Run) -> Outcome {
  plans = adviser.retry(run) catch problem {
    return match problem {
      NoSizeFits(refusal) => :refusal(refusal)
      Invalid(_) => :invalid
    }
  }

  :plans(plans)
}

// Nothing in the answer is a size that the kind can't request. That goes for the size that a
// refusal gives too, since a caller overrules one by running the job with it.
spec fn Adviser.can_act_on(self, kind: Text, outcome: Outcome) -> Bool {
  match outcome {
    :plans(plans) => every name, plan in plans { @may_follow(kind, name, plan) }
    :refusal(refusal) => @may_request(kind, refusal.resource, refusal.largest)
    :no_runs | :invalid => true
  }
}

fn advice_is_within_ceilings(edit a: Adviser, kind: Text, input_size: Amount) -> Outcome {
  claim (old a).can_act_on(kind, result)

  advice_of(edit a, kind, input_size)
}

fn retry_is_within_ceilings(edit a: Adviser, run: Run) -> Outcome {
  claim (old a).can_act_on(run.kind, result)

  retry_of(edit a, run)
}
