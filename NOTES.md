# Notes

## Open questions
- **Are sizes requested one resource at a time?** I assumed so: any allowed amount of memory can go with any allowed amount of disk. A menu of whole machines isn't modeled.
- **What does a failure cost?** The spec doesn't say. By default it wastes its whole grant, and the caller can change that share and add a fixed penalty. All runs count as equally long, since no durations are reported.
- **What shape is the fit?** I chose a base amount plus a multiple of the input, its square or its square root, which never falls. A job that grows some other way is still served, by its leftover errors and its ladder, but with more waste.
- **Should a forecast alone be enough to refuse a job?** I decided that it is, if even the most frugal finished run, scaled hopefully to this input, wouldn't fit. A job with any better chance gets a plan, whose `risk_of_no_fit` can still be close to 1.

## Rules that always hold
1. I'm never told to request a size that I can't request.
2. A retry always gets more of the resource that ran out, and the ladder only goes up, to the largest size.
3. A run that hit its limit counts as needing more than that limit, and never as having fitted in it.
4. When no size is large enough, I'm told so, and I'm not told so while one is likely to do.
5. No other first grant or ladder has a lower expected waste, going by the runs that I reported.
6. A report that's refused changes nothing, and one kind of job never affects another's advice.

## Other rules
- `ran_out` alone says whether a run hit its limit. A run that finished needed its peak, even if that's at or above its grant.
- When a run runs out of one resource, its peaks in the others count only as lower bounds.
- A run's need is a floor for jobs with as large an input, until one of them finishes with less. So after a job runs out of the largest size, larger jobs are refused until one is reported to have fitted.
- Outside the inputs that finished runs cover, need is taken to be anywhere from level to proportional, and narrower as the runs pin the slope down. Two runs never do.
- If no run of a kind has finished, nothing is refused on an estimate, and grants roughly double.
- Of two sizes with the same expected waste, the larger is chosen.
- Each resource is planned alone, so the other resources that a failure wastes count only through `failure_penalty`.
- Old runs count as much as new ones. If a job's program changes, report it as a new kind.
- A run marked `is_retry` replaces, in the fit, the latest stopped run with the same input whose bound it confirms. If there's none, it counts as a new job.
