// A report of one run, and what it shows about the job's needs.

import json { Json }

import ./amount { Amount }
import ./evidence { Observation }

must only panic explicitly

pub data Run is Json {
  kind: Text,
  input_size: Amount,
  // The keys are the names of resources.
  usage: Map<Text, Usage>,
  // Whether this repeats a reported run that ran out. It keeps the job from being counted twice.
  is_retry: Bool = false,
}

pub data Usage is Json { grant: Amount, peak: Amount, ran_out: Bool }

// Returns whether the run was stopped for lack of any resource.
pub fn Run.ran_out(self) -> Bool { @usage.any((_, usage) => usage.ran_out) }

// A run that's stopped for lack of one resource may not have reached its peak in the others, so
// their peaks are only lower bounds too.
internal fn Run.observe(self, usage: Usage) -> Observation {
  claim result.input == @input_size and result.need.too_small() >= usage.peak - 1
  claim if usage.ran_out { result.need is :more_than(limit) and limit >= usage.grant }
  claim (result.need is :exactly(_)) == not (usage.ran_out or @ran_out())

  Observation {
    input: @input_size,
    need: if usage.ran_out {
      // A limit that's enforced by polling lets the peak pass the grant.
      :more_than(max(usage.grant, usage.peak - 1))
    } else if @ran_out() {
      :more_than(usage.peak - 1)
    } else {
      :exactly(usage.peak)
    },
  }
}
