# Notes

## Open questions
- **How often may an estimate wrongly refuse a job?** Beyond the inputs that were seen, a noisy sample can look steeper than the truth, so rule 4 holds only most of the time. With a noise of a fifth, and an input half again as large as any seen, a job with an even chance of fitting is refused in about 12% of histories of 3 to 9 runs, and under 1% of those of 20 to 60. At a quarter larger, a job that was sure to fit was refused in 1 of those 600 histories. A rare large job among a kind's first three runs can do it too, which refused 3 of 40,000 jobs in simulated workloads. I left the fit as it is, since a more hopeful one would run more jobs that can't fit.
- **Which job does a retry belong to?** Runs don't name their jobs, so I take a marked retry to repeat the latest stopped run with the same input. If jobs with the same input overlap, their runaways can be miscounted either way. For the same reason, `retry` takes only the run that it's given as the job's own.
- **Should risks and estimates discount runaways when few runs have finished?** I left the fit as it is. If no run has finished, a runaway makes the risk 1. With a handful finished, runaways can tilt the fit, so the risk can be far too low, and a much larger input can be refused on an estimate.

## Rules that always hold
1. I'm never told to request a size that I can't request.
2. A retry always gets more of the resource that ran out, and the ladder only goes up, to the largest size.
3. A run that hit its limit counts as needing more than that limit, and never as having fitted in it.
4. When no size is large enough, I'm told so, and I'm not told so while one is likely to do.
5. Of the first grants and ladders that the floors allow, none has a lower expected waste, going by the runs that I reported.
6. A report that's refused changes nothing, and one kind of job never affects another's advice.
7. I'm never told that my job was seen to need too much on the word of only one or two other jobs.
8. While a run that hit its limit stands as a floor, no job with as large an input is offered that limit or less, unless it's offered the largest size.

## Other rules
- `ran_out` alone says whether a run hit its limit. A run that finished needed its peak, even if that's at or above its grant.
- When a run runs out of one resource, its peaks in the others count only as lower bounds.
- A run's need is a floor for jobs with as large an input, until one of them finishes with less.
- A plan's risks and waste take the job's floors as known, and so leave out the chance that it needs less.
- A job that finished with a peak above the largest size is a runaway too.
- With one or two runaways, a plan's risks take only the job's own run as known, and no other floor. The job can still be refused on an estimate.
- With three runaways, the amount in a refusal is the most that any of them, or the job itself, was seen to exceed.
- An estimate alone refuses a job if even the most frugal finished run, scaled hopefully to this input, wouldn't fit. It never does once a job with as large an input has finished within the largest size. The same must hold on the finished runs alone, less the two that pull hardest on the slope, or as many as leave six. It must also hold on the six or more runs with the largest inputs, if those clearly rise more slowly. A job with any better chance gets a plan, whose `risk_of_no_fit` can still be close to 1.
- The fit is a base amount plus a multiple of the input, its square or its square root, and never falls. A job that grows some other way is served with more waste. If it levels off, a much larger input can be refused on an estimate until the runs clearly show that.
- Outside the inputs that finished runs cover, need is taken to be anywhere from level to proportional, and narrower as the runs pin the slope down. Two runs never do.
- If no run of a kind has finished, nothing is refused on an estimate, and grants roughly double.
- If several resources are too small, `advise` names the first that the adviser was given, and `retry` the first in the run.
- Of two sizes with the same expected waste, the larger is chosen. Only the largest size is ever tried with no chance of fitting, even if failing costs nothing.
- Any allowed size of one resource can go with any of another. Each is planned alone, so the other resources that a failure wastes count only through `failure_penalty`.
- All runs count as equally long, and old ones as much as new ones. If a job's program changes, report it as a new kind.
- A run marked `is_retry` replaces, in the fit, the latest stopped run with the same input whose bound it confirms. If there's none, the fit counts it as a new job.
