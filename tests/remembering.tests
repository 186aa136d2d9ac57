// Compares the adviser with a slow model of what it should remember, which follows the words of
// README.md. Its answers are compared with those of a new adviser that's told only those runs, and
// has no ceilings, but only the sizes that are within them.

import json
import random

import adviser {
  Adviser, Amount, Invalid, InvalidCeiling, InvalidLimit, NoRuns, NoSizeFits, Plan, Resource, Run,
  Usage,
}

import ./helpers { report_all, resources }

const kinds: List<Text> = ["nightly", "sweep"]

data Entry { run: Run, job: Int }

// One kind's limit, ceilings and remembered runs.
data Model {
  limit: Int?,
  ceilings: Map<Text, Int?> = Map(),
  entries: List<Entry> = [],
  jobs_started: Int = 0,
}

fn Model.runs(self) -> List<Run> { @entries.map(entry => entry.run) }

fn Model.resources(self) -> List<Resource> {
  resources().map(whole => {
    ceiling = @ceilings.get(whole.name) else none
    Resource(whole.name, whole.sizes.filter(size => size <= (ceiling else size)))
  })
}

fn Model.report(edit self, run: Run) {
  repeated = @entries.last_where(entry => {
    entry.run.usage.any((_, usage) => usage.ran_out)
      and entry.run.input_size == run.input_size
      and entry.run.job_id == run.job_id
  })?.job

  if run.is_retry and repeated is some(job) {
    @entries.push(Entry { run, job })
  } else {
    @jobs_started += 1
    @entries.push(Entry { run, job: @jobs_started })
  }

  @set_limit(@limit)
}

fn Model.set_limit(edit self, limit: Int?) {
  @limit = limit
  if limit is some(most) { _ = @forget(most) }
}

fn Model.forget(edit self, keep: Int) -> Int {
  var latest_first = List<Int>()
  for entry in @entries.reversed() { latest_first.push_unique(entry.job) }
  kept = latest_first.first_items(keep)
  @entries.retain(entry => kept.has(entry.job))
  latest_first.size - kept.size
}

// Inputs and ids are few, so that jobs often share both.
fn draw_run(kind: Text, edit rng: random.Rng) -> Run {
  var usage = Map<Text, Usage>()
  names: List<List<Text>> = [["memory"], ["disk"], ["memory", "disk"], ["disk", "memory"]]
  for name in names[rng.below(4)] {
    grant = Amount(1024 << rng.below(5))
    ran_out = rng.chance(0.4)
    usage[name] = Usage { grant, peak: if ran_out { grant } else { rng.below(grant) }, ran_out }
  }

  ids: List<Text?> = [none, "", "a"]
  input_size = 1000 * rng.between(1, 2)
  Run { kind, input_size, usage, is_retry: rng.chance(0.5), job_id: ids[rng.below(3)] }
}

fn draw_limit(edit rng: random.Rng) -> Int? {
  if rng.chance(0.2) { none } else { rng.between(1, 12) }
}

fn draw_ceiling(edit rng: random.Rng) -> Int? {
  if rng.chance(0.3) { none } else { max(1024, (1024 << rng.below(5)) + rng.between(-1, 1)) }
}

type Outcome = plans(List<(Text, Plan)>) | refusal(NoSizeFits) | no_runs

fn answer(edit sizer: Adviser, run: Run) -> Outcome {
  plans = {
    if run.ran_out() { sizer.retry(run) } else { sizer.advise(run.kind, run.input_size) }
  } catch problem {
    return match problem {
      NoSizeFits(refusal) => :refusal(refusal)
      NoRuns(_) => :no_runs
      Invalid(mistake) => fail mistake
    }
  }

  :plans(plans.into_list())
}

// Makes an adviser from what the first would save.
fn restart(first: Adviser, usual_limit: Int?, models: Map<Text, Model>) -> Adviser {
  var restored = Adviser.with_limit(resources(), usual_limit)
  for kind, model in models {
    restored.set_limit(kind, model.limit)
    for name, ceiling in model.ceilings { restored.set_ceiling(kind, name, ceiling) }
  }

  for kind in first.kinds() {
    report_all(edit restored, json.decode<List<Run>>(json.encode(first.runs_of(kind))))
  }

  restored
}

test "the adviser remembers what the model does, and answers from that alone" (seed: u32) {
  var rng = random.new(seed)
  usual_limit = draw_limit(edit rng)
  var sizer = Adviser.with_limit(resources(), usual_limit)
  var models = Map.of(kinds, kind => (kind, Model { limit: usual_limit }))
  for _ in 0..132 {
    kind = kinds[rng.below(kinds.size)]
    run = draw_run(kind, edit rng)
    match rng.below(44) {
      0 | 1 => {
        keep = rng.below(6)
        expect sizer.forget(kind, keep) == models[kind].forget(keep)
      }
      2 | 3 => {
        limit = draw_limit(edit rng)
        sizer.set_limit(kind, limit)
        models[kind].set_limit(limit)
      }
      4 => expect sizer.set_limit(kind, -rng.below(2)) fails InvalidLimit { .. }
      5 => expect sizer.report(Run { ..run, usage: Map() }) fails :no_usage
      6 => sizer = restart(sizer, usual_limit, models)
      7..=14 => {
        var fresh = Adviser(models[kind].resources())
        report_all(edit fresh, models[kind].runs())
        expect answer(edit sizer, run) == answer(edit fresh, run)
      }
      15..=17 => {
        name = resources()[rng.below(2)].name
        ceiling = draw_ceiling(edit rng)
        sizer.set_ceiling(kind, name, ceiling)
        models[kind].ceilings[name] = ceiling
      }
      18 => expect sizer.set_ceiling(kind, "memory", rng.below(1024)) fails InvalidCeiling { .. }
      else => {
        sizer.report(run)
        models[kind].report(run)
      }
    }

    for name, model in models { expect sizer.runs_of(name) == model.runs() }
    expect sizer.kinds() == kinds.filter(name => not models[name].entries.is_empty())
  }
}
