# adviser

This Stet package recommends how much memory, or other capacity, to grant a batch job. A grant that's too large wastes space, and one that's too small gets the job killed and run again. You tell the adviser what earlier runs used, and it picks the grant that's expected to waste least. It also gives you a ladder of larger grants for retries, and it says so when no size is large enough.

Read the next two sections to get started, and look through [Known limits](#known-limits) before you rely on it. The rest is for reference.

## Getting started
Make a project, and add this package to it:

```sh
stet new sizing tool empty
cd sizing
stet add PATH/TO/THIS/FOLDER local/adviser
```

Put this program in src/main.stet, and run it with `stet run`. It reports three runs of a kind of job named "align", asks what to grant a fourth, and asks again when that one runs out. The comments show what it prints.

```stet
import local/adviser { Adviser, Amount, Resource, Run, Usage }

fn run_of(input_size: Amount, memory: Usage) -> Run {
  Run { kind: "align", input_size, usage: Map.of_pairs([("memory", memory)]) }
}

fn main() {
  var sizer = Adviser([Resource("memory", [1024, 2048, 4096, 8192, 16_384])])
  sizer.report(run_of(10, Usage { grant: 8192, peak: 700, ran_out: false }))
  sizer.report(run_of(50, Usage { grant: 8192, peak: 1850, ran_out: false }))
  sizer.report(run_of(90, Usage { grant: 8192, peak: 3100, ran_out: false }))

  plan = sizer.advise("align", 70)["memory"]
  Console.print("{plan.grant}, then {plan.retries}")  // 4096, then [8192, 16384]

  failed = run_of(70, Usage { grant: 4096, peak: 4096, ran_out: true })
  sizer.report(failed)
  Console.print("{sizer.retry(failed)["memory"].grant}")  // 8192
}
```

`advise` fails if the kind has no runs yet, and both `advise` and `retry` fail if the job can't fit. demo/main.stet is a whole scheduler loop that handles those failures. To try it, run `stet run demo/main.stet` in this package's folder.

## What you can rely on
The compiler proves these rules for every call that doesn't panic:
- Every grant is a size that you can request, and each ladder rises to the largest one that the kind may ask for.
- A retry gets more of whatever ran out, or else it's refused.
- A run that ran out counts as needing more than it was granted.
- A job is refused only if its own run needed more than the largest size, three jobs with no larger an input did, or an estimate says that it would.
- A kind's answers depend only on the resources, its remembered runs and its ceilings, so one kind never affects another.

How good the advice is isn't proved. That a plan wastes least, that its risks are about right and that an estimate is seldom wrong are only tested, on generated and simulated histories. [What's proved](#whats-proved) and [What's only tested](#whats-only-tested) have the full lists.

## Known limits
The rates here are from simulated histories.

**A refusal on an estimate can be wrong,** mostly for an input well beyond those that have run. You can [overrule one](#overruling-an-estimate).
- With a noise of a fifth, and an input half again as large as any seen, a job with an even chance is refused in about 10% of histories of 3 to 9 runs, and under 1% of those of 20 to 60. At a quarter larger, a job that's sure to fit is refused in under 0.1%. A hopeless job still gets a plan in up to 7%.
- Ties make that worse. With four runs in five at the largest input, and peaks rounded up to 256, a job that's a quarter larger and just fits is refused in about one history in ten.
- If need is level with a noise of a tenth, and the inputs are all within 0.5% of each other, an input 20 times as large is refused in up to 10% of histories.
- If need levels off, noise or too few runs can hide that. With 50 runs, a noise of a tenth and only the last seventh level, a far larger input is refused in 86%.
- If most peaks are rounded to the same amount, and only a few large jobs show the rise, a job that's up to twice as large as any seen, and only just fits, is refused in up to 8% of histories.
- With fewer than eight finished runs, one or two odd ones can still cause a refusal.
- If the only run finished above the largest size, every input as large is refused, and so are somewhat smaller ones. After a run with input 1000 needed 9000, under a ceiling of 8192, input 999 is refused on an estimate of 8991, while input 500 gets 8192.

**A plan can be too large.**
- With rounded peaks, a crowd of small jobs can still get a large one twice its need. With three large jobs, that happened in 2 drawn histories of 167, both rounded up to 256, and coarser rounding is known to do it too.
- One or two large jobs among many small ones can be taken for outliers.
- If every run so far had an input of 0, a retry of a job with a larger input can go straight to the largest size. After 20 such jobs needed about 500, input 1000 gets 1024, and its only retry is the largest size, even if that's 131,072.
- Noise among close inputs can pass for a steep rise. And with under about 15 runs, two at the end of a real rise can be taken for odd.

**A risk can be wrong.**
- With fewer than 20 finished jobs within 1% of your input, risks come from jobs of other sizes too, and can be far out if those behave differently.
- With more, the share that a risk goes by is itself a sample. With 20 jobs it can be some 20 points from the true chance, and with 200 about 7.
- Jobs that were killed early can give a low risk on no evidence. If 20 jobs ran out of disk when they'd used only 50 of memory, and none has finished, the next gets 1024 of memory at a risk under 1%.
- A limit that's small beside the number of jobs in flight overstates risks, and a small limit forgets rare large jobs. See [Choosing a limit](#choosing-a-limit).

**Retries can be matched with the wrong job.**
- Set `is_retry` only on a run that repeats one that ran out. Any other marked rerun, such as one after a machine failed, joins the last job with its input and id that ran out, even if that job has since finished. That can keep an old job for good, in spite of a limit.
- A limit counts jobs, and not runs, so a job that's retried for good keeps all of its runs.
- Jobs with the same input need [ids](#job-ids) if they overlap, or if their runs report different resources. Say that three such jobs run in turn. Each runs out of disk and reports only that, and its retry then runs out of the largest size of memory. Without ids they count as one runaway, so the fourth job isn't refused.

**Some histories are slow.** [Time and memory](#time-and-memory) has the usual costs.
- When a million runs tie, each repeated advice takes about a millisecond, or up to 4 ms on a slower machine.
- If the inputs have a long tail, the first advice can take 200 ms for 10,000 runs, and 2 s for a million.
- A fit that's steeper than proportional is checked for odd runs. That takes about 3 s for a million, and has taken 9 s when need grew as a cube.
- Reporting a retry is slow if it needed less than many stopped runs with its very input and id, since it looks at each: 100,000 of those take 40 s. The first advice after a job is forgotten repeats that work, so if every job has such a retry, it takes 70 ms at a limit of 10,000 and 6 s at 100,000. Distinct ids avoid both.

## Calls
| Call | What it does |
|-|-|
| `Resource(name, sizes, lost_percent: 100, failure_penalty: 0)` | Describes a resource. A failed run is taken to waste `lost_percent` of its grant, plus `failure_penalty`, in the resource's unit. Raise the penalty if lost hours hurt more than idle capacity. |
| `Adviser(resources)` | Makes an adviser with no runs, which remembers every job. |
| `Adviser.with_limit(resources, limit)` | Makes one that remembers at most `limit` jobs of each kind. |
| `report(run)` | Records a run. Set `is_retry: true` only on one that repeats a run that ran out, so that the job isn't counted twice. |
| `advise(kind, input_size)` | Returns a `Plan` for each resource that the kind's remembered runs report. |
| `retry(run)` | Returns a `Plan` for each resource of a run that ran out. It takes only that run as the job's own, and doesn't record it. |
| `set_limit(kind, limit)` | Gives a kind its own limit, or `none`, even before its first run. Lowering it forgets at once, and raising it brings nothing back. |
| `set_ceiling(kind, resource, ceiling)` | Sets the most of a resource that a kind may ask for, even before its first run. `none` takes the ceiling away. |
| `forget(kind, keep: 0)` | Forgets all but the kind's latest `keep` jobs, and returns how many went. The kind keeps its limit and its ceilings. |
| `kinds()` | Returns the kinds that have remembered runs, sorted by name. |
| `runs_of(kind)` | Returns a kind's remembered runs, as they were reported and in that order. |

A `Plan` has the `grant`, its `retries`, the `risk` that the grant is too small, and the `risk_of_no_fit` in even the largest size. Amounts are whole numbers from 0 up, in any unit. A negative amount, or a negative number of jobs to keep, panics, or is refused if it's read from JSON.

`advise` and `retry` fail with `NoSizeFits` when no size is large enough, and its `reason` says whether that was seen or estimated. `advise` fails with `NoRuns` for a kind with no remembered runs, so make your own guess for its first job. `Invalid`, `NoSizes`, `InvalidLimit` (a limit below 1) and `InvalidCeiling` (a ceiling below the smallest size) are mistakes in what you passed.

## How near a risk is
It takes **20 finished jobs** with inputs **within 1%** of yours. Then `risk` and `risk_of_no_fit` are **within 10 points** of the share of those jobs that needed more, however the kind's other jobs behave.
- The nearest jobs have the last word. If 20 have your very input, the share is of those, or else if 20 are within 0.1%, of those. Of more than 200 with different inputs, it's of the nearest 200.
- If need clearly rises among those jobs, each is first moved along that rise to your input. Otherwise they're taken as they are.
- A run that ran out, and whose retry hasn't finished, counts as needing more than its limit. So it can raise a risk above the share of the finished jobs.
- For a retry, the share is of the jobs that needed more than its last run showed, and it takes 20 of those.

With fewer jobs that close, risks come from the errors of jobs of other sizes too. The exception is when 20 jobs within 10%, on both sides of your input, clearly contradict those risks. Then theirs are used.

## Ceilings
If a kind runs on a queue with smaller machines, give it a ceiling. To carry on from the first example:

```stet
sizer.set_ceiling("align", "memory", 10_000)
capped = sizer.advise("align", 50)["memory"]
Console.print("{capped.grant}, then {capped.retries}")  // 2048, then [4096, 8192]

sizer.set_ceiling("align", "memory", none)  // This takes it away.
```

The kind is advised as if the resource had no sizes above the ceiling, which needn't be a size itself. So for that kind, "the largest size" on this page means the largest within the ceiling, here 8192.
- The ladder ends at that size, and `risk_of_no_fit` is the chance that the job needs more. The ladder is chosen afresh, so its lower steps can change too.
- A run that ran out of that size gets no retry. `NoSizeFits` gives that size as `largest`, so a refused job may still fit on a larger queue.
- A job that needed more than that size is a runaway (see below), even if it finished, or ran before the ceiling was set.

A ceiling changes no report and forgets nothing, and it stays when the kind's jobs are forgotten. One for an unknown resource fails with `Invalid`.

## Forgetting
Programs change, and the adviser trusts every run that it remembers equally. So call `forget` when you know of a change, and set a limit for those that you don't. The job whose latest run was reported longest ago goes first, with all of its runs. A marked retry belongs to the job of the latest remembered stopped run with its kind, input and id, whichever resources they reported.

Everything on this page speaks of remembered runs alone. A forgotten run is no floor and no runaway, and lifts nothing, so forgetting can end a refusal or bring one back. `retry` still goes by the run that it's given.

### Choosing a limit
Start with 100 to 200, and go higher if large jobs are rare or many jobs run at once. These figures are from bench/limits.stet, which follows the advice through ten simulated histories for each. Need varies by a tenth around a line, and sizes are 6% apart. Waste is what was granted beyond need, failed runs included, as a share of need. The two changes come after 300 jobs, and are measured over the next 150.

| Limit | No change: waste, and first tries that fail | Need doubles: first tries that fail | Need falls to 0.4: waste | One job in 50 needs 8 times as much: waste | 100 jobs in flight: risk quoted, when 20% fail |
|-:|-:|-:|-:|-:|-:|
| 10 | 19%, 5% | 7% | 25% | 80% | 31% |
| 20 | 17%, 3% | 8% | 31% | 63% | 34% |
| 50 | 15%, 2% | 15% | 48% | 45% | 37% |
| 100 | 14%, 1% | 29% | 75% | 27% | 38% |
| 200 | 14%, 1% | 58% | 128% | 18% | 32% |
| 500 | 14%, 1% | 100% | 181% | 17% | 26% |
| none | 14%, 1% | 100% | 181% | 17% | 21% |

- **A small limit follows a change sooner.** Above, advice caught up with a rise after about half as many jobs as the limit.
- **It also forgets rare large jobs,** so the next one climbs through many retries. If one job in N is large, choose about four times N.
- **A limit below the number of jobs in flight overstates risks.** A failed job is forgotten before its retry is reported, and then counts again. A limit somewhat above that number does too, since each retry keeps its job remembered for longer than one that finished at once. Choose at least five times that number.

## Restarting
The adviser writes no files. Save the remembered runs, which can be written as JSON, and report them to a new adviser with the same resources, limits and ceilings. It then answers and forgets as the first would have. Limits and ceilings aren't in the runs, so set them again, and limits before you report. If your project limits the files that it may use, its package.stet has to allow runs.json.

```stet
import io
import json

fn new_adviser() -> Adviser {
  var sizer = Adviser.with_limit([Resource("memory", [1024, 2048, 4096, 8192, 16_384])], 200)
  sizer.set_limit("nightly", none)
  sizer.set_ceiling("nightly", "memory", 8192)
  sizer
}

fn save(sizer: Adviser) {
  io.save("runs.json", json.encode(sizer.kinds().flat_map(kind => sizer.runs_of(kind))))
}

fn restore() -> Adviser {
  var sizer = new_adviser()
  for run in json.decode<List<Run>>(io.read("runs.json")) { sizer.report(run) }
  sizer
}
```

## Job ids
Give each run a `job_id`, which is any text, if jobs of one kind can have the same input, and either overlap, as in a sweep, or report different resources from run to run. Without ids, their retries get mixed up, so runaways are miscounted and risks are wrong. You needn't give one if inputs differ, or if every run reports the same resources and each job's runs are all reported before the next job's.

- A run marked `is_retry` repeats the latest stopped run with the same kind, input and id. If there's none, it starts a job.
- A run with no id matches only runs with no id. The empty text is an id like any other.
- An unmarked run always starts a job, so you can use an id again once its job is over.

## Runaway jobs
A runaway is a job that needed more than the largest size, perhaps because it leaked. It gets no retry. What other jobs of its kind get depends on how many runaways had no larger an input than theirs, counting a job and its marked retries as one. A runaway doesn't count if a job with as large an input has finished within the largest size, even earlier.
- **One or two:** the plan for that resource is the largest size, with no retries, unless the job is refused on an estimate. Its `risk` and `risk_of_no_fit` are at least the number of those runaways, divided by one more than the number of the kind's jobs that reported the resource. That goes for a retry too.
- **Three or more:** `advise` and `retry` fail with `NoSizeFits`, whose reason is `seen_above`.

To lift that refusal, run a job anyway at the largest size, with an input at least as large as the runaways', and report it. If it finishes within that size, they stop counting for as long as it's remembered.

## Overruling an estimate
A refused job never runs, so a wrong refusal lasts. To overrule one whose reason is `estimated`, run the job at the largest size, which the refusal gives. With `NoSizeFits` imported:

```stet
grant = sizer.advise("align", 1000)["memory"].grant catch NoSizeFits(refusal) {
  if refusal.reason is not :estimated(_) { fail refusal }
  refusal.largest
}

// Run the job with that grant, and report it as usual.
sizer.report(run_of(1000, Usage { grant, peak: 9000, ran_out: false }))
```

If it finishes within that size, no input up to that job's is refused on an estimate while that job is remembered. With several resources, `refusal.resource` says which one `largest` is for.

## How it decides
1. It fits use against input size, for each kind and resource. A run that ran out counts as a lower bound, and a few runaway jobs don't tilt the fit (trend.stet).
2. If one or two runs alone make that fit rise faster than in proportion to the input, and six others have finished, it holds the line to what the others allow (odd.stet). The odd runs still count toward risks, and a job with as large an input still gets what they needed, until one finishes with less.
3. If a few jobs lie far from the rest, and that fit serves them badly, it fits them again without most of the others (models.stet). So a crowd of small jobs can't outvote the large ones.
4. It takes the leftover errors as they are, without assuming a bell curve, and allows for a new record (residuals.stet, model.stet).
5. It holds those risks to what the jobs with nearby inputs needed, and goes by those jobs alone if they clearly contradict the fit (peers.stet, surprise.stet).
6. Of all the ladders of allowed sizes, it picks the one whose headroom and failures are expected to waste least (ladder.stet).

answer.stet puts those together, and has every reason for a refusal. It refuses a job on an estimate only if the most hopeful of several readings of the runs says that it can't fit (estimate.stet).

## Time and memory
The first advice after a report fits that kind again, which takes about 10 to 40 ms for 10,000 runs and half a second to a second for a million. Each advice takes up to about 0.1 ms more where many jobs have inputs near its own. A report takes about a microsecond.

The first advice after a job is forgotten also goes through the kind's remembered runs again. With two resources, it takes about 1 ms in all at a limit of 100, 30 ms at 10,000 and 130 ms at 100,000.

Under a ceiling, each advice copies the sizes that are within it, which takes 0.2 ms for a million.

A job with an id and two resources takes about 1 KB while it's remembered. At a limit of 100,000, the peak was 124 MB after a million jobs, and the same after 20 million.

## What's proved
These rules speak of remembered runs, and "the largest size" is the largest within the kind's ceiling. They leave two things out:
- **How good the advice is.** Nothing about waste, risks or the accuracy of an estimate is proved. An adviser that always granted the largest size would keep every rule below.
- **That every call ends without a panic.** The rules hold for each call that returns or fails. It is proved that no index or sum of amounts goes out of range.

**Plans**
- Every grant and retry is one of the resource's sizes. A ladder strictly rises, and ends at the largest size.
- A retry gets strictly more of whatever ran out. In every resource it covers the failed run's peak, and is no less than its grant, unless that was above the largest size. If no size can do that, there's no plan.
- A run that ran out counts as needing more than its grant, and no less than its peak. Any job of the kind with as large an input is then offered at least that much, or else the largest size. That doesn't hold once a job with as large an input has finished with less, before or since.
- That limit is also kept for the fit, unless a retry that confirms it takes its place. One retry may take the place of several jobs with the same input and id. What the fit makes of it is only tested.

**Refusals**
- A job is refused as `seen_above` only if the run passed to `retry` needed more than the largest size, or three runaways count against it. With three, it gets no plan, and with one or two, any plan is the largest size. A runaway counts unless a job with as large an input has finished within the largest size, so a job that didn't fit never stops one from counting.
- A job is refused as `estimated` only if the estimate is above the largest size, some run of its kind has finished, and none with as large an input has finished within that size. When all three hold, it gets no plan. An `estimated` refusal quotes that estimate.
- `Invalid` comes just for two resources with one name, an unknown resource, a run with no usage, or a retry of a run in which nothing ran out. Which of those it names is only tested. `NoRuns` comes just for a kind with no runs. Any other call of `advise` or `retry` gets a plan for each resource that it covers, or one of the two refusals above.

**Ceilings**
- No grant or retry is above the kind's ceiling, and nor is the size that a refusal gives as `largest`.
- `set_ceiling` changes that one ceiling and nothing else, and fails just for an unknown resource or a ceiling below every size. A new adviser has no ceilings, and no other call changes one. So once a ceiling is taken away, answers are as if it had never been set.

**Jobs and forgetting**
- An unmarked run always starts a job.
- In counting a resource's runaways, a marked retry goes with the latest stopped run that had its input and id, and that reported that resource.
- Runs with different ids are never counted as one runaway, and neither takes the other's place in the fit.
- A kind never has more jobs than its limit. `report`, `set_limit` and `forget` forget just the jobs that are over the limit or the number to keep, and `forget` returns how many went. A job goes whole, and never before one whose latest run is older. Which job a marked retry is forgotten with is only tested, and so is keeping ids apart for that.
- `runs_of` returns the runs that were reported and not forgotten, unchanged and in order. `kinds` is sorted, and has just the kinds with such runs.

**What an answer depends on**
- A kind's plans, risks and refusals depend only on the resources, the kind's ceilings and its remembered runs (proved.stet). So they're never stale, a forgotten run has no say, and a new adviser that's given those three things answers alike.
- One kind never affects another's runs, limit, ceilings or answers.
- A report, a limit or a ceiling that's refused changes nothing. Asking for advice changes no remembered run, limit or ceiling.

## What's only tested
- That a plan wastes least. On generated histories of two resources, with and without ceilings, each plan from `advise` and `retry` is compared with every ladder that the floors allow, at its resource's `lost_percent` and `failure_penalty`. Each try before the last must have a chance of fitting. That test takes the fit's risks as true, and its histories are too short for nearby jobs to overrule them.
- The fit and the risks, which are estimates. On simulated workloads, after 60 jobs, the waste is within 1.2 to 1.4 times that of a planner who knows the true distribution, or 3 times if a tenth of the jobs are eight times the usual size.
- The same with two resources, or with jobs that never fit, against such a planner who also plans each resource alone. The waste is within 1.2 to 1.4 times, or twice if a tenth of the jobs need far more disk.
- That risks are within 10 points of the share of 20 or more jobs like yours, on generated histories in which the other jobs have nothing to do with them.
- That up to 10,000 small jobs on a line, a square or a square root don't spoil the advice for five or more large ones, with peaks rounded or not. A large job that lies on the curve then gets at most half as much again as it needs. That's for the histories that the test draws, and [Known limits](#known-limits) has the exceptions.
- That an estimate seldom refuses a job that would fit, and usually refuses one that clearly can't before it runs. It's wrong most often when a kind has under ten runs and the input is well beyond theirs. The rates are under [Known limits](#known-limits).
- That an estimate doesn't follow one or two odd runs, given six others, or a slope that has since levelled off, given a dozen level runs, however long the history. Those runs are tested without noise. Beyond the inputs seen, it never falls, and rises at most twice as fast as the input.
- That one or two odd runs don't make a plan or a risk steeper than proportional, given six others. Those are tested with noise only where they share an input.
- That under a ceiling, `risk_of_no_fit` is the forecast's chance of needing more than the largest size within it.
- That one or two runaways always show in `risk_of_no_fit`, and that `risk` is never below it.
- That a marked retry is forgotten with the right job, and that a restored adviser goes on to forget as the first does. Both are compared with a slow model on generated histories.
- That a limit doesn't slow reporting, and that nothing is kept of a forgotten job.
- That marked retries don't slow reporting, even if they share an input, so long as their ids differ.
- Which amount a `seen_above` refusal quotes, and that a plan with one or two runaways doesn't take its job to be another.

That amounts, and the number of jobs to keep, aren't negative is checked at run time.
