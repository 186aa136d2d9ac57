// A report of one run, and what it shows about the job's needs.

import json { Json }

import ./amount { Amount }
import ./evidence { Observation }
import ./stopped { Label, was_stopped }

must only panic explicitly

pub data Run is Json {
  kind: Text,
  input_size: Amount,
  // The keys are the names of resources.
  usage: Map<Text, Usage>,
  // Whether this repeats a reported run that ran out. It keeps the job from being counted twice.
  // Don't set it on any other rerun.
  is_retry: Bool = false,
  // Tells apart jobs with the same input, so that a retry is counted with its own.
  job_id: Text? = none,
}

pub data Usage is Json { grant: Amount, peak: Amount, ran_out: Bool }

// Returns whether the run was stopped for lack of any resource.
pub fn Run.ran_out(self) -> Bool { @usage.any((_, usage) => usage.ran_out) }

internal fn Run.label(self) -> Label { Label { input: @input_size, job_id: @job_id } }

// This states the rule for runaways, which is one of three (matching.stet).
// A retry is taken to repeat the latest stopped run with its input and id, whatever that run used.
// Any other run starts a job.
internal spec fn Run.job(self, earlier: [Observation], ids: [Text?]) -> Int {
  opaque

  claim if not @is_retry or not any seen in earlier { was_stopped(seen, @label(), ids) } {
    result == earlier.size
  }

  claim every at, seen in earlier {
    if @is_retry
        and was_stopped(seen, @label(), ids)
        and not any later in earlier[at + 1..] { was_stopped(later, @label(), ids) } {
      result == seen.job
    }
  }

  if @is_retry and earlier.last_where(seen => was_stopped(seen, @label(), ids)) is some(repeated) {
    repeated.job
  } else {
    earlier.size
  }
}

// A run that's stopped for lack of one resource may not have reached its peak in the others, so
// their peaks are only lower bounds too.
internal fn Run.observe(self, usage: Usage, job: Size) -> Observation {
  claim result.input == @input_size and result.need.too_small() >= usage.peak - 1
  claim if usage.ran_out { result.need is :more_than(limit) and limit >= usage.grant }
  claim (result.need is :exactly(_))
    == (not usage.ran_out and every _, each in @usage { not each.ran_out })
  claim if result.need is :exactly(peak) { peak == usage.peak }
  claim result.job == job

  Observation {
    input: @input_size,
    need: if usage.ran_out {
      // A limit that's enforced by polling lets the peak pass the grant.
      :more_than(max(usage.grant, usage.peak - 1))
    } else if @ran_out() {
      :more_than(usage.peak - 1)
    } else {
      :exactly(usage.peak)
    },
    job,
  }
}
