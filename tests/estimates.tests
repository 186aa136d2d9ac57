// Tests when a job is refused on an estimate. A refused job never runs, so a wrong refusal lasts.

import adviser { Adviser, Amount, Resource, Run, Usage }

const largest: Amount = 16_384

fn run_of(input_size: Amount, memory: Usage) -> Run {
  Run { kind: "job", input_size, usage: Map.of_pairs([("memory", memory)]) }
}

fn ran_out(input_size: Amount, grant: Amount) -> Run {
  run_of(input_size, Usage { grant, peak: grant, ran_out: true })
}

// Each run is an input and a peak. Some ran on a larger machine than can now be requested.
fn after_finishing(runs: [(Amount, Amount)]) -> Adviser {
  var advice = Adviser([Resource("memory", [1024, 4096, largest])])
  for (input, peak) in runs {
    advice.report(run_of(input, Usage { grant: max(peak, largest), peak, ran_out: false }))
  }

  advice
}

// The fit explains these two runs by errors that widen, so at input 0 it allows almost none.
test "a job isn't refused on an estimate once one with a larger input has fitted" {
  var advice = after_finishing([(0, 40_000), (90, each(400, largest))])
  input = each(0, 10, 90)
  expect advice.advise("job", input) succeeds
  expect advice.retry(ran_out(input, 1024)) succeeds
}
