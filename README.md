# adviser

A Stet package that recommends how much memory, or other capacity, to grant each kind of batch job. You report runs, and it returns the first grant with the lowest expected waste and a ladder of larger grants for retries, all in sizes that you can request.

Add it to your project with `stet add PATH/TO/THIS/FOLDER local/adviser`, and then:

```stet
import local/adviser { Adviser, Amount, Resource, Run, Usage }

fn run_of(input_size: Amount, memory: Usage) -> Run {
  Run { kind: "align", input_size, usage: Map.of_pairs([("memory", memory)]) }
}

fn main() {
  var sizer = Adviser([Resource("memory", [1024, 2048, 4096, 8192, 16_384])])
  sizer.report(run_of(10, Usage { grant: 8192, peak: 700, ran_out: false }))
  sizer.report(run_of(50, Usage { grant: 8192, peak: 1850, ran_out: false }))
  sizer.report(run_of(90, Usage { grant: 8192, peak: 3100, ran_out: false }))

  plan = sizer.advise("align", 70)["memory"]
  Console.print("{plan.grant}, then {plan.retries}")  // 4096, then [8192, 16384]

  failed = run_of(70, Usage { grant: 4096, peak: 4096, ran_out: true })
  sizer.report(failed)
  Console.print("{sizer.retry(failed)["memory"].grant}")  // 8192
}
```

demo/main.stet is a whole scheduler loop, which also handles a kind's first job and a job that can't fit. Build it with `stet build demo/main.stet -o tmp/demo`, and run tmp/demo.

## Calls
| Call | What it does |
|-|-|
| `Resource(name, sizes, lost_percent: 100, failure_penalty: 0)` | Describes a resource. A failed run is taken to waste `lost_percent` of its grant, plus `failure_penalty`, in the resource's unit. Raise the penalty if lost hours hurt more than idle capacity. |
| `Adviser(resources)` | Makes an adviser with no runs. |
| `report(run)` | Records a run. Set `is_retry: true` on one that repeats a failed run, so that the job isn't counted twice. |
| `advise(kind, input_size)` | Returns a `Plan` for each resource that the kind's runs have reported. |
| `retry(run)` | Returns a `Plan` for each resource of a run that ran out. It doesn't record the run. |

A `Plan` has the `grant`, its `retries`, the `risk` that the grant is too small, and the `risk_of_no_fit` in even the largest size. Amounts are whole numbers from 0 up, in any unit.

`advise` and `retry` fail with `NoSizeFits` when no size is large enough, and its `reason` says whether that was seen or estimated. `advise` fails with `NoRuns` for a new kind, so make your own guess for its first job. `Invalid` and `NoSizes` are mistakes in what you passed.

The adviser saves nothing. A `Run` can be written as JSON, so keep your runs, and report them again when you restart.

## Job ids
Give each run a `job_id`, which is any text, if jobs of one kind can have the same input and overlap, as in a sweep. Without ids, their retries get mixed up, so runaways are miscounted and risks are wrong. You needn't give one if inputs differ, or if each job's runs are all reported before the next job's.

- A run marked `is_retry` repeats the latest stopped run with the same kind, input and id. If there's none, it starts a job.
- A run with no id matches only runs with no id. The empty text is an id like any other.
- An unmarked run always starts a job, so you can use an id again once its job is over.

## Runaway jobs
A runaway is a job that needed more than the largest size, perhaps because it leaked. It gets no retry. What other jobs of its kind get depends on how many runaways had no larger an input than theirs, counting a job and its marked retries as one. A runaway doesn't count if a job with as large an input has finished with less, even earlier.
- **One or two:** the plan for that resource is the largest size, with no retries, unless the job is refused on an estimate. Its `risk` and `risk_of_no_fit` are at least the number of those runaways, divided by one more than the number of the kind's jobs that reported the resource. That goes for a retry too.
- **Three or more:** `advise` and `retry` fail with `NoSizeFits`, whose reason is `seen_above`.

To lift that refusal, run a job anyway at the largest size, with an input at least as large as the runaways', and report it. If it finishes within that size, they stop counting.

## Refusals on an estimate
A refusal whose reason is `estimated` can be wrong, mostly for an input well beyond those that have run. These rates are from simulated histories.
- With a noise of a fifth, and an input half again as large as any seen, a job with an even chance is refused in about 10% of histories of 3 to 9 runs, and under 1% of those of 20 to 60. At a quarter larger, a job that's sure to fit is refused in under 0.1%. A hopeless job still gets a plan in up to 7%.
- If need is level with a noise of a tenth, and the inputs are all within 0.5% of each other, an input 20 times as large is refused in up to 10% of histories.
- If need levels off, noise or too few runs can hide that. With 50 runs, a noise of a tenth and only the last seventh level, a far larger input is refused in 86%.
- With fewer than eight finished runs, one or two odd ones can still cause a refusal. If the only run finished above the largest size, every input as large is refused.

A refused job never runs, so a wrong refusal lasts. To overrule one, run the job at the largest size, which the refusal gives. With `NoSizeFits` imported:

```stet
grant = sizer.advise("align", 1000)["memory"].grant catch NoSizeFits(refusal) {
  if refusal.reason is not :estimated(_) { fail refusal }
  refusal.largest
}

// Run the job with that grant, and report it as usual.
sizer.report(run_of(1000, Usage { grant, peak: 9000, ran_out: false }))
```

If it finishes within that size, no input up to that job's is refused on an estimate again. With several resources, `refusal.resource` says which one `largest` is for.

## How it decides
1. It fits use against input size, for each kind and resource. A run that ran out counts as a lower bound, and a few runaway jobs don't tilt the fit (trend.stet).
2. If one or two runs alone make that fit rise faster than in proportion to the input, and six others have finished, it holds the line to what the others allow (odd.stet). The odd runs still count toward risks, and a job with as large an input still gets what they needed, until one finishes with less.
3. It takes the leftover errors as they are, without assuming a bell curve, and allows for a new record (residuals.stet, forecast.stet).
4. Of all the ladders of allowed sizes, it picks the one whose headroom and failures are expected to waste least (ladder.stet).

It refuses a job on an estimate only if the most hopeful of several readings of the runs says that it can't fit (estimate.stet).

The first advice after a report fits that kind again, which takes about 10 ms for 10,000 runs and a quarter of a second for a million. That can double if the fit is steeper than proportional, and if odd runs make it so, a million take about 3 s. A report takes about a microsecond. The exception is a retry that needed less than many stopped runs with its very input and id, since it looks at each: 100,000 of those take 40 s. Distinct ids avoid that.

## What's proved
These hold for every call that returns or fails. Only the ladder's search is proved to end.
- Every grant and retry is one of the resource's sizes. A ladder strictly rises, and ends at the largest size.
- A retry gets strictly more of whatever ran out. In every resource it covers the failed run's peak, and is no less than its grant, unless that was above the largest size. If no size can do that, there's no plan.
- A run that ran out is recorded as needing more than its grant, and no less than its peak. `advise` and `retry` then offer at least that much, or else the largest size, to any job of the kind whose input is as large, unless such a job has finished with less, before or since. The fit is given that limit too, or a retry that confirms it, though one retry may stand for several jobs with the same input and id. What the fit makes of it is only tested.
- A job is refused as `seen_above` only if the run passed to `retry` needed more than the largest size, or three runaways still count against it. With three, it gets no plan. An unmarked run is a job of its own, and a marked retry is counted with the latest stopped run that had its input and id.
- Runs with different ids are never counted as one job, and neither takes the other's place in the fit.
- A job is refused as `estimated` only if some run of its kind has finished, none with as large an input has finished within the largest size, and the fit's estimate is above that size. Then it gets no plan, and an `estimated` refusal quotes that estimate. Whether the estimate is right is only tested.
- `Invalid` comes just on the mistakes that it lists, and `NoRuns` just for a kind with no runs. Which mistake `Invalid` names is only tested. Any other call of `advise` or `retry` gets a plan for each resource that it covers, or one of the two refusals above.
- One kind never affects another's answers. Two advisers with the same resources, given the same reports of a kind, return the same plans, risks and refusals for it, whatever else either is told or asked (kinds.stet). So a kept fit is never stale.
- A report that's refused changes nothing, and asking for advice changes no recorded run.
- No index or sum can go out of range.

## What's only tested
- That a plan wastes least. On generated histories of two resources, each plan from `advise` and `retry` is compared with every ladder that the floors allow, at its resource's `lost_percent` and `failure_penalty`. Each try before the last must have a chance of fitting. That test takes the forecast's risks as true.
- The fit and the risks, which are estimates. On simulated workloads, after 60 jobs, the waste is within 1.2 to 1.4 times that of a planner who knows the true distribution, or 3 times if a tenth of the jobs are eight times the usual size.
- The same with two resources, or with jobs that never fit, against such a planner who also plans each resource alone. The waste is within 1.2 to 1.4 times, or twice if a tenth of the jobs need far more disk.
- That an estimate seldom refuses a job that would fit, and usually refuses one that clearly can't before it runs. It's wrong most often when a kind has under ten runs and the input is well beyond theirs. The rates are above.
- That an estimate doesn't follow one or two odd runs, given six others, or a slope that has since levelled off, given a dozen level runs. Those runs are tested without noise. Beyond the inputs seen, it never falls, and rises at most twice as fast as the input.
- That one or two odd runs don't make a plan or a risk steeper than proportional, given six others. Those are tested with noise only where they share an input. Noise among close inputs can pass for a steep rise by itself, and with under about 15 runs, two at the end of a real one can be taken for odd.
- That one or two runaways always show in `risk_of_no_fit`, and that `risk` is never below it.
- That marked retries don't slow reporting, even if they share an input, so long as their ids differ.
- Which amount a `seen_above` refusal quotes, and that a plan with one or two runaways doesn't take its job to be another.

That amounts aren't negative is checked at run time. A negative one panics, or is refused if it's read from JSON.
