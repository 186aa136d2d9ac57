// Finds the earlier run that a marked retry repeats. There are three rules, which differ on
// purpose. Each takes the latest stopped run with the retry's label, but from different runs:
//
//   for forgetting   any run, whichever resources it reported
//   for runaways     those that reported the resource
//   for the fit      those that reported it, are still in its fit, and whose bound it confirms
//
// A job is a run and the retries that are matched with it. So a journal's jobs, which a limit
// counts, can differ from a resource's, which an observation's `job` numbers. The fit has no jobs,
// but only the runs that are `in_fit`.

import ./evidence { Observation }
import ./run { Run }
import ./stopped { Label, Stopped }

must only panic explicitly

// Returns the job that the run joins. A job is forgotten whole, so resources don't matter.
pub fn for_forgetting(run: Run, latest_stopped: Map<Label, Size>) -> Size? {
  if run.is_retry { latest_stopped.get(run.label()) } else { none }
}

// Returns the position of the repeated run, among those that reported one resource. What the retry
// used doesn't matter, since a runaway is one job even if each try peaks lower.
pub fn for_runaways(run: Run, stopped: Stopped) -> Size? {
  if run.is_retry { stopped.with_label(run.label()).last() } else { none }
}

// `alike` has the positions in `in_fit` of the stopped runs with the retry's label. Returns which
// of them the retry replaces.
pub fn for_the_fit(retry: Observation, alike: [Size], in_fit: [Observation]) -> Size? {
  proved require every at in alike { at < in_fit.size }

  alike.find_last_where(at => supersedes(retry, in_fit[at]))
}

// A retry stands in for an earlier run only if it confirms that run's limit, so no limit is lost.
pub fn supersedes(retry: Observation, earlier: Observation) -> Bool {
  earlier.input == retry.input
    and earlier.need is :more_than(limit)
    and limit <= retry.need.too_small()
}
