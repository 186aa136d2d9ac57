// Tests that ids keep apart the jobs of a sweep, which share an input and overlap.

import json
import random

import adviser { Amount, NoSizeFits, Plan, Run }

import ./helpers { after, largest, marked, plan_for, run_of, used }

fn first_try(job_id: Text?, grant: Amount, need: Amount) -> Run {
  run_of(100, used(grant, need), job_id: job_id)
}

fn retried(job_id: Text?, grant: Amount, need: Amount) -> Run {
  marked(first_try(job_id, grant, need))
}

fn plan_after(runs: [Run]) -> Plan {
  var advice = after(runs)
  plan_for(edit advice, 100)
}

const too_much: Amount = 1_000_000

test "twenty runaways in a hundred show in the risk, whether or not the jobs overlap" {
  var in_turn = List<Run>()
  for job in 1..=100 {
    need: Amount = if job <= 80 { 6000 } else { too_much }
    in_turn.push(first_try("{job}", 4096, need))
    in_turn.push(retried("{job}", 8192, need))
    if job > 80 { in_turn.push(retried("{job}", largest, need)) }
  }

  together = in_turn.sorted_by(run => run.usage["memory"].grant)
  plan = plan_after(each(in_turn, together))
  expect plan.grant == 8192 and plan.retries == [largest]
  expect 0.20 <= plan.risk_of_no_fit <= 0.22
}

fn climb_together(ids: [Text?]) -> List<Run> {
  ids.map(id => first_try(id, 8192, too_much)) + ids.map(id => retried(id, largest, too_much))
}

test "three runaways that climb together get the next job refused" {
  ids: List<Text?> = each(["a", "b", "c"], ["a", "", none])
  expect plan_after(climb_together(ids)) fails NoSizeFits { reason: :seen_above(16_384), .. }
}

test "two runaways don't get the next job refused, however often one is retried" {
  again = List.filled(each(0, 1), retried("a", largest, too_much))
  expect plan_after(climb_together(["a", "b"]) + again).grant == largest
}

test "an unmarked run starts a job, even if its id was used before" {
  runs = List.filled(3, first_try("a", largest, too_much))
  expect plan_after(runs) fails NoSizeFits { reason: :seen_above(16_384), .. }
}

// Returns a job's runs, each with twice the grant of the last. It may be given up on at any time.
fn draw_climb(id: Text?, need: Amount, edit rng: random.Rng) -> List<Run> {
  var grant = Amount(1024 << rng.below(3))
  var runs: List<Run> = [first_try(id, grant, need)]
  while grant < min(need, largest) and rng.chance(0.9) {
    grant *= 2
    runs.push(retried(id, grant, need))
  }

  runs
}

// Returns none for a refusal.
fn answer_after(runs: [Run]) -> Plan? {
  plan_after(runs) catch NoSizeFits(_) { return none }
}

test "however jobs with different ids overlap, each counts as its last run alone" (seed: u32) {
  var rng = random.new(seed)
  ids: List<Text?> = [none, "", " ", "a", "A", "1", "01", "none"]
  most = rng.between(4000, 60_000)
  var waiting = ids.map(id => draw_climb(id, rng.between(most / 4, most), edit rng))
  last_runs = waiting.map(runs => Run { ..runs[runs.size - 1], is_retry: false, job_id: none })

  var overlapped = List<Run>()
  for edit runs in waiting { overlapped.push(runs.remove(0)) }
  while waiting.any(runs => not runs.is_empty()) {
    edit runs = waiting[rng.below(waiting.size)]
    if not runs.is_empty() { overlapped.push(runs.remove(0)) }
  }

  expect answer_after(overlapped) == answer_after(last_runs)
}

test "an id is kept in JSON, and a run that was saved without one still reads" {
  id: Text? = each("a", "", none)
  expect json.decode<Run>(json.encode(retried(id, 512, 600))) == retried(id, 512, 600)

  saved = `{"kind":"sweep","input_size":100,"usage":{"memory":{"grant":512,"peak":512,"ran_out":true}},"is_retry":true}`
  expect json.decode<Run>(saved) == retried(none, 512, 600)
}
