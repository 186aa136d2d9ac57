# Notes

## Rules that always hold
These, and the other rules below, speak of remembered runs alone. Under a ceiling, a kind's sizes are just those within it, and "the largest size" is the largest of those. Tickets cite these rules by number, so a rule keeps its number, and the gaps are rules that became part of another.

- **1.** I'm never told to request a size that I can't request, or more than the kind's ceiling.
- **2.** A retry always gets more of the resource that ran out, and the ladder only goes up, to the largest size.
- **3.** A run that hit its limit counts as needing more than that limit, and never as having fitted in it. While it stands as a floor, no job with as large an input is offered that limit or less, unless it's offered the largest size.
- **4.** When no size is large enough, I'm told so, and I'm not told so while one is likely to do. An estimate may refuse a job, and needn't get any sharper, so beyond the inputs that were seen this holds only most of the time. README.md gives the limits, and how to overrule it.
- **5.** Of the first grants and ladders that the floors allow, none has a lower expected waste, going by the runs that I reported.
- **6.** A report that's refused changes nothing, and one kind's runs, limit and ceilings never affect another kind.
- **7.** I'm never told that my job was seen to need too much on the word of only one or two other jobs.
- **9.** Runs with different ids are never counted as one job, and neither takes the other's place in the fit.
- **10.** A runaway that counts against my job always shows in its risk of no fit, and the grant's risk is never below that. A job that didn't fit never stops a runaway from counting. One with as large an input that did fit stops any number of them, even later ones.
- **11.** Given six other finished runs, one or two odd ones never make my plan follow a slope steeper than proportional.
- **12.** Reporting a kind's remembered runs, in their order, to a new adviser with the same resources and ceilings gives exactly the same plans, risks and refusals. With the same limit, both go on to forget alike. So a forgotten run, or a ceiling that's been taken away, has no say.
- **13.** A kind never remembers more jobs than its limit, and under a limit, memory doesn't grow with the number of jobs that have passed.
- **14.** A job is forgotten whole, only for its own kind's limit or at my request, and never before one whose latest run is older.
- **19.** Where 20 jobs with my input, or within 1% of it, have finished, my risks are within 10 points of the share of them that needed more, however the other jobs behave. This outranks one run's floor, which then only bounds the grant. README.md says which jobs those are.
- **21.** When the runs follow a line, a square or a square root, more small jobs that agree with it never spoil the advice for three or more large ones. One or two may be treated as outliers, though their floors stand. Rounded peaks can still get a large job twice its need, as README.md says under [Known limits](README.md#known-limits).

## Other rules
**What a run shows**
- `ran_out` alone says whether a run hit its limit. A run that finished needed its peak, even if that's at or above its grant. When a run runs out of one resource, its peaks in the others are only lower bounds.
- A run's need is a floor for jobs with as large an input, unless one of them has finished with less, before or since.
- In the fit, a marked retry replaces the latest stopped run that has its input and id, that reported the resource, and whose bound it confirms. If there's none, the fit counts it as a new job.

**Plans**
- A plan's risks and waste take the job's floors as known, and so leave out the chance that it needs less. An odd job's floors only bound the grant. So do all floors if one or two runaways count, or if nearby jobs have a say in the risks. A retry's own run is always taken as known.
- Of two sizes with the same expected waste, the larger is chosen. Only the largest size is ever tried with no chance of fitting, even if failing costs nothing.
- Any allowed size of one resource can go with any of another. Each is planned alone, so the other resources that a failure wastes count only through `failure_penalty`. All runs count as equally long.
- If no run of a kind has finished, grants roughly double.

**The fit**
- The fit is a base amount plus a multiple of the input, its square or its square root, and never falls. A job that grows some other way is served with more waste.
- Outside the inputs that finished runs cover, need is taken to be anywhere from level to proportional, and narrower as the runs pin the slope down. Two runs never do. A risk may follow a steeper fit that isn't due to odd runs, but an estimate doesn't.
- One or two runs, finished or stopped, are odd if they account for over a quarter of how much steeper than proportional the fit is, unless they lie within the noise of a rise that the others clearly show. The line is then held within what the others allow, which is from level to proportional unless those show a steep rise themselves. An odd run counts toward risks by its distance from that line.
- If three or more finished runs lie far beyond most inputs, at either end, and the fit of all the runs clearly serves that end badly, its jobs go by a fit of the outermost runs alone: 10, 20, 40 and so on. The rules on odd runs and estimates then speak of those runs. An estimate must hold on the fit of all the runs too, unless that gives under half as much at the outermost input.

**Refusals**
- An estimate refuses a job if even the most frugal finished run, scaled hopefully to this input, wouldn't fit. A job with any better chance gets a plan, whose `risk_of_no_fit` can still be close to 1. So one run that exits early can stop all such refusals.
- An estimate must also hold on the finished runs alone, less the two that pull hardest on the slope, or as many as leave six. And it must hold on the six or more runs with the largest inputs, if those clearly rise more slowly.
- With three runaways, the amount in a refusal is the most that any of them, or the job itself, was seen to exceed.
- A refusal doesn't say whether a ceiling caused it.
- If several resources are too small, `advise` names the first that the adviser was given, and `retry` the first in the run.

**Other calls**
- A retry that joins a job never makes its kind forget. One whose job has already gone starts a job, and so can.
- Kinds are sorted by the bytes of their names, so "Z" comes before "a".
- A negative ceiling fails with `InvalidCeiling`, and taking a ceiling away from an unknown resource fails with `Invalid`.
