# Reviews

## 2027-01-07, at 3010582
Three bugs were found, all through a caller that isn't committed.

**What was tried.** About 19,000 random sequences of reports, retries, limits, forgetting and ceilings, with amounts up to 2^61, were compared with a separate model of the floors, runaways and forgetting. None differed or panicked. README.md's examples run from another project, and a million runs with odd ids were saved and restored with the same advice. Then came histories built from a known line, square or root, with many ties, skewed inputs, rounded peaks and odd runs. Those found the bugs.

Below there's one kind and one resource, with the default costs. Runs are unmarked, have no id, and finish unless it says otherwise. Sizes are 1024, 2048, 4096, 8192 and 16,384 unless it gives others.

### Bugs, worst first
**1. When most runs have the same peak, jobs on a straight line get up to eight times the size that fits, and wrong risks.**
- Input: sizes double from 1024 to 131,072. For j from 1 to 500, a job has input 10,000 / j, rounded down, and a peak of 500 + input, rounded up to a multiple of 256. So most jobs are small, and a few are large. Ask about inputs that have run.

  | Input | Its peak | Right grant | Grant given | Risk given |
  |-:|-:|-:|-:|-:|
  | 2000 | 2560 | 4096 | 8192 | 0.4% |
  | 5000 | 5632 | 8192 | 32,768 | 22% |
  | 10,000 | 10,752 | 16,384 | 131,072 | 21%, and the same of no fit |

- Why: every run is within 256 of one straight line, which is a shape that the fit is meant to follow, and none needed over 10,752. The spec and rule 5 ask for the least waste going by the runs. With the peaks not rounded, it gives the right grants, with risks under 0.1%. It doesn't mend with use: after 3000 such jobs that followed the advice, input 10,000 still got 131,072.
- It needs no rounding. With the usual five sizes, ten jobs have inputs 1000, 2000 … 10,000 and peaks of 500 + input. Input 3000 rightly gets 4096, and input 10,000 has a risk of no fit of 0.2%. Add 100 jobs with inputs 1 to 10, ten of each, that all peak at 512. Now input 3000 gets 16,384, and input 10,000, which finished with 10,500, has a risk of no fit of 96%.

**2. Under a ceiling, a job is given a 2% risk of no fit when all 20 jobs with its input needed more than the ceiling.**
- Input: for j from 0 to 999, a job has input 1 + j and peak 2900 + (37j mod 200). Then 20 jobs have input 1200 and peaks 10,000, 10,001 … 10,019. Set a ceiling of 8192, and ask about input 1200.
- Right answer: `NoSizeFits`, or at the least a risk of no fit near 1. The spec and rule 4 say that I'm told when no size is large enough, and the ticket makes that risk the chance of needing more than 8192. If the 20 peaks are all 10,000, it does refuse.
- It gave: a grant of 8192, with a risk and a risk of no fit of 2.1%. Two more such jobs had to run and be killed before it refused. With 100 such finished jobs among 1000 small ones, the risk was 9%. README.md's rule that a lower finish lifts a runaway allows this, but here that finish didn't fit either.

**3. Repeated advice takes minutes when many runs tie.**
- Input: a million jobs have input 1000 and peak 3000. Ask once, and then 30,000 more times with no report between, as for a queued sweep.
- Right answer: about a second, which it takes if the peaks vary from 2900 to 3100. README.md gives a cost only for the first advice after a report.
- It took 141 s. Each advice also takes 2 to 3 ms if the million peaks lie exactly on a line, or are equal at different inputs.

### For the owner to decide
README.md or NOTES.md names each of these gaps, but each could hurt a user.
- **One early exit undoes any number of floors.** For j from 0 to 999, a job has input 1 + j and peak 900 + (37j mod 100), and 20 at input 2000 need 10,000 to 10,019. Input 2000 rightly gets 16,384. After one job at 2000 exits with 50, it gets 1024, then 2048, then 16,384, with a risk of 28%, and so fails twice. The next such job did too.
- **If need levels off, the risks are wrong, and not just the waste.** Jobs with inputs 1 to 1000 need three times their input, and 100 at input 10,000 need 3400 to 3499. Input 10,000 gets 16,384, with a 91% risk of no fit.
- **One old finish keeps runaways from ever being refused.** After one finish with 3000 and 50 runs that ran out of 16,384, all at one input, the next job still gets a plan, with a risk of 98%. The owner has settled this.
- **Two odd runs among noisy ones can still inflate a plan (rule 11).** Sizes are multiples of 1024, up to 131,072. For j from 0 to 50, a job has input 500 + 10j, and needs (95 + (7j mod 11))% of 1000 + 2 × input. One more needs 6000 at input 1100, and another 36,000 at 3000. Input 1000 gets 4096, and 1100 gets 15,360. With either odd run alone, 1100 gets 7168 or less.
- **Ties make wrong refusals commoner than README.md's rates.** On drawn straight lines with four runs in five at the largest input, and peaks rounded up to 256, a job a quarter larger that just fits was refused on an estimate in 12% of histories. README.md's figure, from other histories, is under 0.1%.
- **Jobs that don't overlap can still need ids.** Three jobs with one input run in turn. Each reports only disk when it runs out of that, and its marked retry then runs out of 16,384 of memory. They count as one runaway, so the fourth gets a plan, with a risk of 1. README.md says that such jobs need no ids.
