// Decides one job's answer for one resource: whether it's refused and why, or else its plan.

import ./amount { Amount }
import ./evidence { Observation, Shortfall, counts, has_fitted, has_three_runaways, stands }
import ./model { Model }
import ./history { History, Runs }
import ./peers { Peers }
import ./resource { Plan, Resource }
import ./study { Study }

must only panic explicitly

// One or two runaways may just have leaked, and a job that's refused never runs to show otherwise.
const runaways_to_refuse = 3

// The job that wants a plan. It has a last try if this is a retry.
pub data Request { input: Amount, last_try: LastTry? = none }

// What the job's own last run was granted, and the most that it showed to be too small.
pub data LastTry { grant: Amount, shortfall: Shortfall }

pub fn Request.own_shortfall(self) -> Shortfall { @last_try?.shortfall else -1 }

pub fn Request.last_grant(self) -> Amount { @last_try?.grant else 0 }

// Returns the last try as the first run of a history.
pub fn Request.own_run(self) -> Observation? {
  Observation { input: @input, need: :more_than((try @last_try).shortfall), job: 0 }
}

// Even the largest size is too small. Under a ceiling, that's the largest size within it.
pub data NoSizeFits { resource: Text, largest: Amount, reason: Shortage }

// Either this job or three with no larger an input were seen to need too much, and one of them more
// than this amount, or else the fit says that the job needs about this much at the very least.
pub type Shortage = seen_above(Amount) | estimated(F64)

NoSizeFits is Shown {
  fn text(self) -> Text {
    need = match @reason {
      :seen_above(amount) => "more than {amount}"
      :estimated(amount) => "an estimated {amount.to_fixed(0)} or more"
    }

    "no size of {@resource} is large enough: the job needs {need}, and the largest is {@largest}"
  }
}

fn decide(study: Study, resource: Resource, request: Request) -> Plan fails NoSizeFits {
  largest = resource.largest()
  runaways = study.count_runaways(request.input, largest, runaways_to_refuse)
  if shortage(study, request, largest, runaways) is some(reason) {
    fail NoSizeFits { resource: resource.name, largest, reason }
  }

  if runaways > 0 {
    largest_alone(study, request, largest, runaways)
  } else {
    cheapest_above_floors(study, resource, request)
  }
}

// Returns why the job is refused, or none if it isn't. These are all of the reasons.
fn shortage(study: Study, request: Request, largest: Amount, runaways: Size) -> Shortage? {
  own = request.own_shortfall()
  if runaways >= runaways_to_refuse {
    return :seen_above(max(own, study.worst_runaway(request.input, largest)))
  }

  if own >= largest { return :seen_above(own) }

  // As large a job that has fitted outweighs any estimate.
  if study.any_fitted(request.input, largest) { return none }
  need = try study.models.least_need(request.input)
  if need > F64(largest) { :estimated(need) } else { none }
}

// Returns the plan for a job that one or two runaways count against.
fn largest_alone(study: Study, request: Request, largest: Amount, runaways: Size) -> Plan {
  // The risk takes no floor as known, since a runaway's earlier tries leave lower floors too.
  outlook = Outlook(study, request)
  waiting = outlook.chance_of_more_than(request.own_shortfall())

  // The fit can pass through a runaway, which then leaves no error to raise the risk.
  share_of_runaways = F64(runaways) / F64(study.job_count + 1)
  risk = max(outlook.risk(largest, waiting) / waiting, share_of_runaways)
  Plan { grant: largest, retries: [], risk, risk_of_no_fit: risk }
}

// Returns the plan for a job that isn't refused, and that no runaway counts against.
fn cheapest_above_floors(study: Study, resource: Resource, request: Request) -> Plan {
  proved require request.own_shortfall() < resource.largest()

  own = request.own_shortfall()
  floor = study.floor(request.input)
  if floor >= resource.largest() { panic("a runaway that stands as a floor also counts") }
  least_grant = max(max(own, floor) + 1, min(request.last_grant(), resource.largest()))

  // Every floor bounds the grant, but the risks don't take every floor as known. One can rest on a
  // single run, so many peers outweigh it. And with an odd job's, they'd follow that job's rise.
  outlook = Outlook(study, request)
  known_shortfall = if outlook.peers.have_a_say() {
    own
  } else if outlook.model.odd_jobs.is_empty() {
    max(own, floor)
  } else {
    max(own, study.floor_without(outlook.model.odd_jobs, request.input))
  }

  waiting = outlook.chance_of_more_than(known_shortfall)
  resource.cheapest_plan(least_grant, waiting, size => outlook.risk(size, waiting))
}

// What the statistics expect of one job.
type Outlook { input: Amount, model: read Model, peers: Peers }

fn Outlook.new(study: Study, request: Request) -> Outlook {
  input = request.input
  model = study.models.at(input)
  Outlook { input, model, peers: Peers(study.in_fit, model, input, request.own_shortfall()) }
}

// This goes by the model alone.
fn Outlook.chance_of_more_than(self, size: Int) -> F64 { @model.risk(@input, size) }

// Returns that chance, or as near to it as the peers allow. It's a part of `waiting`, which is the
// model's chance that the job needs more than it's known to.
fn Outlook.risk(self, size: Amount, waiting: F64) -> F64 {
  @peers.hold(@chance_of_more_than(size), size, waiting)
}

// Returns what `decide` gives on the history's study. The claims say what that means for its runs.
pub fn plan_from(edit history: History, resource: Resource, request: Request) -> Plan
    fails NoSizeFits {
  spec runs = old history.runs
  spec input = request.input
  spec largest = resource.largest()
  spec fresh = fresh_answer(runs, resource, request)

  claim identical(history.runs, runs)
  claim if fails NoSizeFits(refusal) {
    refusal.resource == resource.name and refusal.largest == largest
  }

  claim if succeeds { fresh is some(:plan(plan)) and identical(plan, result) }
  claim if fails NoSizeFits(refusal) {
    fresh is some(:refusal(other)) and identical(other, refusal)
  }

  claim if succeeds {
    resource.allows(result) and clears(result.grant, input, largest, runs.observations)
  }

  claim if succeeds {
    result.grant > request.own_shortfall() and result.grant >= min(request.last_grant(), largest)
  }

  claim (fails NoSizeFits { reason: :seen_above(_), .. })
    == (request.own_shortfall() >= largest or has_three_runaways(input, largest, runs.observations))

  claim if fails NoSizeFits { reason: :estimated(need), .. } {
    is_hopeless(runs, input, largest) and fresh_estimate(runs, input) == need
  }

  claim if fails NoSizeFits { reason: :estimated(_), .. } {
    runs.any_finished() and not has_fitted(input, largest, runs.observations)
  }

  claim if succeeds { not is_hopeless(runs, input, largest) }

  history.make_study()
  decide(history.study else panic("the study was just made"), resource, request)
}

// The rest of this file is only for claims.

// The grant is the largest size, or else more than whatever still stands as too small for this
// input or a smaller one, and no runaway counts against it.
pub spec fn clears(grant: Int, input: Int, largest: Int, observations: [Observation]) -> Bool {
  grant == largest or every seen in observations {
    not counts(seen, input, largest, observations)
      and if seen.input <= input and stands(seen, observations) { grant > seen.need.too_small() }
  }
}

pub type Answer = plan(Plan) | refusal(NoSizeFits)

// What these runs alone give, with nothing kept from an earlier call. Proofs about callers only
// need to know that the same runs give the same answer, so it's opaque.
pub spec fn fresh_answer(runs: Runs, resource: Resource, request: Request) -> Answer? {
  opaque

  work_out(runs, resource, request)
}

// This is optional only because a proof takes a call that doesn't return as none.
fn work_out(runs: Runs, resource: Resource, request: Request) -> Answer? {
  plan = decide(try runs.study(), resource, request) catch refusal { return :refusal(refusal) }

  :plan(plan)
}

// The least that a new fit of these runs says a job with this input could need.
pub spec fn fresh_estimate(runs: Runs, input: Amount) -> F64? {
  opaque

  least_need(runs, input)
}

fn least_need(runs: Runs, input: Amount) -> F64? { (try runs.study()).models.least_need(input) }

// The estimate is above the largest size, and no job with as large an input has fitted in that.
pub spec fn is_hopeless(runs: Runs, input: Amount, largest: Amount) -> Bool {
  fresh_estimate(runs, input) is some(need)
    and need > F64(largest)
    and not has_fitted(input, largest, runs.observations)
}
