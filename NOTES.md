# Notes

## Open questions
- **Should rule 21 hold for just one or two large jobs?** The ticket says "never", but one or two runs that a crowd's fit disagrees with can't be told from leaks or early exits, which mustn't tilt it. So it takes three, and fewer may be treated as outliers, though their floors stand.
- **Does rule 19 outrank the answer below on one run's floor?** Taking a floor as known can double a risk, so both can't hold. Where 20 jobs like mine have finished, rule 19 wins, and floors only bound the grant.

## Settled by the owner
- **Should a run name its job?** It may, by an optional `job_id` (rule 9).
- **Should risks discount odd runs, as estimates do?** Yes, as far as the slope goes (rules 10 and 11).
- **May an estimate refuse a job?** Yes, and it needn't get any sharper. So beyond the inputs that were seen, rule 4 holds only most of the time. README.md gives the limits, and how to overrule it.
- **Should an old finish lift newer runaways?** Yes, if it was within the largest size, however many there are, for as long as it's remembered.
- **Should risks ever take one run's floor as known?** Yes, unless that run was odd.
- **Should a limit below 1 fail with `Invalid`?** No, it has a failure of its own, `InvalidLimit`.
- **What should a job get if it needs more than its kind's ceiling?** It's treated like one that needs more than any size, and a refusal needn't say that a ceiling caused it.

## Rules that always hold
These, and the other rules below, speak of remembered runs alone. Under a ceiling, a kind's sizes are just those within it, and "the largest size" is the largest of those.

1. I'm never told to request a size that I can't request.
2. A retry always gets more of the resource that ran out, and the ladder only goes up, to the largest size.
3. A run that hit its limit counts as needing more than that limit, and never as having fitted in it.
4. When no size is large enough, I'm told so, and I'm not told so while one is likely to do.
5. Of the first grants and ladders that the floors allow, none has a lower expected waste, going by the runs that I reported.
6. A report that's refused changes nothing, and one kind of job never affects another's advice.
7. I'm never told that my job was seen to need too much on the word of only one or two other jobs.
8. While a run that hit its limit stands as a floor, no job with as large an input is offered that limit or less, unless it's offered the largest size.
9. Runs with different ids are never counted as one job, and neither takes the other's place in the fit.
10. A runaway that counts against my job always shows in its risk of no fit, and the grant's risk is never below that.
11. Given six other finished runs, one or two odd ones never make my plan follow a slope steeper than proportional.
12. Every plan, risk and refusal is exactly what a new adviser would give if it had the same ceilings and were told only the remembered runs, in their order.
13. A kind never remembers more jobs than its limit, and a job is remembered whole or not at all.
14. A job is forgotten only for its own kind's limit or at my request, and never before one whose latest run is older.
15. Reporting a kind's remembered runs to a new adviser with the same resources, limits and ceilings restores it, so that both go on to answer and forget alike.
16. Under a limit, memory doesn't grow with the number of jobs that have passed.
17. I'm never told to request more than the kind's ceiling.
18. A ceiling affects no other kind, and once it's taken away, every answer is as if it had never been set.
19. Where 20 jobs with my input, or within 1% of it, have finished, my risks are within 10 points of the share of them that needed more, however the other jobs behave. README.md says which jobs those are.
20. A job that didn't fit never stops a runaway from counting.
21. When the runs follow a line, a square or a square root, more small jobs that agree with it never spoil the advice for three or more large ones.

## Other rules
- `ran_out` alone says whether a run hit its limit. A run that finished needed its peak, even if that's at or above its grant.
- When a run runs out of one resource, its peaks in the others count only as lower bounds.
- A run's need is a floor for jobs with as large an input, unless one of them has finished with less, before or since.
- A plan's risks and waste take the job's floors as known, and so leave out the chance that it needs less. An odd job's floors only bound the grant, and so do all floors where jobs like mine settle the risks (rule 19).
- One or two runs, finished or stopped, are odd if they account for over a quarter of how much steeper than proportional the fit is, unless they lie within the noise of a rise that the others clearly show.
- With odd runs, the line is held within what the others allow, which is from level to proportional unless those show a steep rise themselves. An odd run counts toward risks by its distance from that line.
- A job that finished with a peak above the largest size is a runaway too. A runaway counts until a job with as large an input has finished within the largest size, before or since.
- With one or two runaways, a plan's risks take only the job's own run as known, and no other floor. The job can still be refused on an estimate.
- With three runaways, the amount in a refusal is the most that any of them, or the job itself, was seen to exceed.
- An estimate alone refuses a job if even the most frugal finished run, scaled hopefully to this input, wouldn't fit. It never does once a job with as large an input has finished within the largest size. A job with any better chance gets a plan, whose `risk_of_no_fit` can still be close to 1. So one run that exits early can stop all such refusals.
- An estimate must also hold on the finished runs alone, less the two that pull hardest on the slope, or as many as leave six. And it must hold on the six or more runs with the largest inputs, if those clearly rise more slowly.
- Beyond the inputs that finished runs cover, an estimate never falls as the input grows.
- The fit is a base amount plus a multiple of the input, its square or its square root, and never falls. A job that grows some other way is served with more waste. If it levels off, a much larger input can be refused on an estimate until the runs clearly show that.
- If three or more finished runs lie far beyond most inputs, at either end, and the fit of all the runs clearly serves that end badly, its jobs go by a fit of the outermost runs alone: 10, 20, 40 and so on. The rules on odd runs and estimates then speak of those runs. An estimate must hold on the fit of all the runs too, unless that gives under half as much at the outermost input.
- Outside the inputs that finished runs cover, need is taken to be anywhere from level to proportional, and narrower as the runs pin the slope down. Two runs never do. A risk may follow a steeper fit that isn't due to odd runs, but an estimate doesn't.
- If no run of a kind has finished, nothing is refused on an estimate, and grants roughly double.
- If several resources are too small, `advise` names the first that the adviser was given, and `retry` the first in the run.
- Of two sizes with the same expected waste, the larger is chosen. Only the largest size is ever tried with no chance of fitting, even if failing costs nothing.
- Any allowed size of one resource can go with any of another. Each is planned alone, so the other resources that a failure wastes count only through `failure_penalty`.
- All runs count as equally long, and old ones as much as new ones until they're forgotten.
- A run marked `is_retry` replaces, in the fit, the latest stopped run with the same input and id whose bound it confirms. If there's none, the fit counts it as a new job.
- `retry` takes only the run that it's given as the job's own, even if earlier runs have its id.
- For limits and forgetting, a marked retry joins the job of the latest stopped run with its input and id, whichever resources they reported. Runaways, risks and the fit still match it among the runs that reported their resource.
- A retry that joins a job never makes its kind forget. One whose job has already gone starts a job, and so can.
- Kinds are sorted by the bytes of their names, so "Z" comes before "a".
- The number of jobs to keep is an amount, so a negative one panics.
- A ceiling below the smallest size, even a negative one, fails with `InvalidCeiling`. One for an unknown resource fails with `Invalid`, and so does taking one away from it.
- Under a ceiling, the ladder is chosen afresh among the sizes within it, so it needn't be the start of the ladder with none.
- In a retry, a resource that didn't run out gets less than its last grant only if that was above the largest size. If its peak was too, the retry is refused.
