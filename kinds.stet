// Proves that one kind of job never affects another's answers. Nothing calls these functions, which
// are here to make claims about several real calls.
//
// Take two advisers with the same resources, and give both the same reports of one kind. Whatever
// else either is told or asked, they still agree on that kind, and so give the same answers for it.

part of adviser

// The advisers have the same resources and the same runs of this kind. They may differ in other
// kinds, and in the fits that they've kept.
spec fn agree_on(kind: Text, a: Adviser, b: Adviser) -> Bool {
  identical(a.resources, b.resources)
    and every name: Text { identical(a.runs(kind, name), b.runs(kind, name)) }
}

fn new_advisers_agree(offered: [Resource], kind: Text) -> ProofOnly<Bool> fails Invalid {
  claim if succeeds { result }

  a = Adviser(offered)
  b = Adviser(offered)
  proof_only(agree_on(kind, a, b))
}

fn report_to_both(edit a: Adviser, edit b: Adviser, run: Run) {
  claim if agree_on(run.kind, old a, old b) { agree_on(run.kind, a, b) }

  a.report(run) catch _ {}
  b.report(run) catch _ {}
}

fn report_another_kind(edit a: Adviser, run: Run) {
  claim every kind: Text { kind == run.kind or agree_on(kind, a, old a) }

  a.report(run) catch _ {}
}

fn ask_anything(edit a: Adviser, kind: Text, input_size: Amount, run: Run) {
  claim every any_kind: Text { agree_on(any_kind, a, old a) }

  _ = a.advise(kind, input_size) catch _ {}
  _ = a.retry(run) catch _ {}
}

// A refusal is compared too, with its resource, reason and amount.
type Outcome = plans(Map<Text, Plan>) | refusal(NoSizeFits) | no_runs | invalid

spec fn is_same(a: Outcome, b: Outcome) -> Bool {
  if a is :plans(plans) and b is :plans(others) {
    every name: Text { identical(plans.get(name), others.get(name)) }
  } else {
    identical(a, b)
  }
}

fn advise_both(edit a: Adviser, edit b: Adviser, kind: Text, input: Amount) -> (Outcome, Outcome) {
  claim if agree_on(kind, old a, old b) { is_same(result.0, result.1) }

  (advice_of(edit a, kind, input), advice_of(edit b, kind, input))
}

inline fn advice_of(edit adviser: Adviser, kind: Text, input_size: Amount) -> Outcome {
  plans = adviser.advise(kind, input_size) catch problem {
    return match problem {
      NoSizeFits(refusal) => :refusal(refusal)
      NoRuns(_) => :no_runs
    }
  }

  :plans(plans)
}

fn retry_both(edit a: Adviser, edit b: Adviser, run: Run) -> (Outcome, Outcome) {
  claim if agree_on(run.kind, old a, old b) { is_same(result.0, result.1) }

  (retry_of(edit a, run), retry_of(edit b, run))
}

inline fn retry_of(edit adviser: Adviser, run: Run) -> Outcome {
  plans = adviser.retry(run) catch problem {
    return match problem {
      NoSizeFits(refusal) => :refusal(refusal)
      Invalid(_) => :invalid
    }
  }

  :plans(plans)
}
