# Reviews

## 2027-01-07, at 3010582
Three bugs were found, all through a caller that isn't committed.

**What was tried.** About 19,000 random sequences of reports, retries, limits, forgetting and ceilings, with amounts up to 2^61, were compared with a separate model of the floors, runaways and forgetting. None differed or panicked. README.md's examples run from another project, and a million runs with odd ids were saved and restored with the same advice. Then came histories built from a known line, square or root, with many ties, skewed inputs, rounded peaks and odd runs. Those found the bugs.

Below there's one kind and one resource, with the default costs. Runs are unmarked, have no id, and finish unless it says otherwise. Sizes are 1024, 2048, 4096, 8192 and 16,384 unless it gives others.

### Bugs, worst first
**1. When most runs have the same peak, jobs on a straight line get up to eight times the size that fits, and wrong risks.**
- Input: sizes double from 1024 to 131,072. For j from 1 to 500, a job has input 10,000 / j, rounded down, and a peak of 500 + input, rounded up to a multiple of 256. So most jobs are small, and a few are large. Ask about inputs that have run.

  | Input | Its peak | Right grant | Grant given | Risk given |
  |-:|-:|-:|-:|-:|
  | 2000 | 2560 | 4096 | 8192 | 0.4% |
  | 5000 | 5632 | 8192 | 32,768 | 22% |
  | 10,000 | 10,752 | 16,384 | 131,072 | 21%, and the same of no fit |

- Why: every run is within 256 of one straight line, which is a shape that the fit is meant to follow, and none needed over 10,752. The spec and rule 5 ask for the least waste going by the runs. With the peaks not rounded, it gives the right grants, with risks under 0.1%. It doesn't mend with use: after 3000 such jobs that followed the advice, input 10,000 still got 131,072.
- It needs no rounding. With the usual five sizes, ten jobs have inputs 1000, 2000 … 10,000 and peaks of 500 + input. Input 3000 rightly gets 4096, and input 10,000 has a risk of no fit of 0.2%. Add 100 jobs with inputs 1 to 10, ten of each, that all peak at 512. Now input 3000 gets 16,384, and input 10,000, which finished with 10,500, has a risk of no fit of 96%.

**2. Under a ceiling, a job is given a 2% risk of no fit when all 20 jobs with its input needed more than the ceiling.**
- Input: for j from 0 to 999, a job has input 1 + j and peak 2900 + (37j mod 200). Then 20 jobs have input 1200 and peaks 10,000, 10,001 … 10,019. Set a ceiling of 8192, and ask about input 1200.
- Right answer: `NoSizeFits`, or at the least a risk of no fit near 1. The spec and rule 4 say that I'm told when no size is large enough, and the ticket makes that risk the chance of needing more than 8192. If the 20 peaks are all 10,000, it does refuse.
- It gave: a grant of 8192, with a risk and a risk of no fit of 2.1%. Two more such jobs had to run and be killed before it refused. With 100 such finished jobs among 1000 small ones, the risk was 9%. README.md's rule that a lower finish lifts a runaway allows this, but here that finish didn't fit either.

**3. Repeated advice takes minutes when many runs tie.**
- Input: a million jobs have input 1000 and peak 3000. Ask once, and then 30,000 more times with no report between, as for a queued sweep.
- Right answer: about a second, which it takes if the peaks vary from 2900 to 3100. README.md gives a cost only for the first advice after a report.
- It took 141 s. Each advice also takes 2 to 3 ms if the million peaks lie exactly on a line, or are equal at different inputs.

### For the owner to decide
README.md or NOTES.md names each of these gaps, but each could hurt a user.
- **One early exit undoes any number of floors.** For j from 0 to 999, a job has input 1 + j and peak 900 + (37j mod 100), and 20 at input 2000 need 10,000 to 10,019. Input 2000 rightly gets 16,384. After one job at 2000 exits with 50, it gets 1024, then 2048, then 16,384, with a risk of 28%, and so fails twice. The next such job did too.
- **If need levels off, the risks are wrong, and not just the waste.** Jobs with inputs 1 to 1000 need three times their input, and 100 at input 10,000 need 3400 to 3499. Input 10,000 gets 16,384, with a 91% risk of no fit.
- **One old finish keeps runaways from ever being refused.** After one finish with 3000 and 50 runs that ran out of 16,384, all at one input, the next job still gets a plan, with a risk of 98%. The owner has settled this.
- **Two odd runs among noisy ones can still inflate a plan (rule 11).** Sizes are multiples of 1024, up to 131,072. For j from 0 to 50, a job has input 500 + 10j, and needs (95 + (7j mod 11))% of 1000 + 2 × input. One more needs 6000 at input 1100, and another 36,000 at 3000. Input 1000 gets 4096, and 1100 gets 15,360. With either odd run alone, 1100 gets 7168 or less.
- **Ties make wrong refusals commoner than README.md's rates.** On drawn straight lines with four runs in five at the largest input, and peaks rounded up to 256, a job a quarter larger that just fits was refused on an estimate in 12% of histories. README.md's figure, from other histories, is under 0.1%.
- **Jobs that don't overlap can still need ids.** Three jobs with one input run in turn. Each reports only disk when it runs out of that, and its marked retry then runs out of 16,384 of memory. They count as one runaway, so the fourth gets a plan, with a risk of 1. README.md says that such jobs need no ids.

## 2027-01-07, second review, at 42eb640
Three more bugs were found, all through a caller that isn't committed. The code hasn't changed since the review above, so its bugs are still open.

**What was tried.** This looked where that review didn't: other costs, two resources, long histories, and whether quoted risks come true.
- A scheduler followed the advice through 360 workloads, and was compared with a planner who knows the true needs. It was granted at most 1.6 times as much, and no job that could fit was refused.
- It followed 192 more with two resources, early kills, 50 jobs in flight, limits, ceilings and other costs. The risks quoted for memory were never more than 2 points too low. Under a ceiling, up to 10 jobs in 500 were refused though they would have fitted, which was not traced further.
- 3000 histories were asked again in another order, in other units, with a higher penalty, and with one more stopped run. Order never changed a grant, and a higher penalty never lowered one. Units and an extra stopped run seldom moved it far, and the largest moves came with ten runs or fewer.
- 80,000 calls with sizes, costs and amounts up to 2^63 - 1 gave no panic, and no risk outside 0 to 1.
- The first advice was timed on 500 histories of 10,000 runs. The middle one took 28 ms, and the slowest 0.7 s.
- Histories in which a few large jobs are among many small ones found the bugs.

The setting is that of the review above, unless a case says otherwise. Divisions round down.

### Bugs, worst first
**1. When small jobs are steady and large ones vary, a large job is quoted a 2% risk for a grant that fails nearly half the time.**
- Input: sizes are multiples of 1024, up to 131,072, and `failure_penalty` is 100,000. For j from 0 to 949, a job has input 1 + (j mod 10) and peak 500 + (2j mod 5). For j from 0 to 49, a job has input 100,000 and peak 20,000 + 400j. Ask about input 100,000.
- Right answer: 39,936, which all 50 jobs with that input fit in. It gives that if the small jobs are left out, and 40,960 if their peaks vary by 20 and not by 4. The spec and rule 5 ask for the least waste going by the runs, and `risk` is the chance that the grant is too small.
- It gave: 30,720, with a risk of 2.4%, though 23 of those 50 jobs needed more. On them, that plan wastes 66,233 a job, against 10,136. With no penalty, the grant and risk are the same, and it wastes 19,291.
- It doesn't mend with use. Of the next 200 large jobs, with 19 small ones to each, 83 were killed, at a quoted risk of 2.2%. It needs no ties, unlike the first review's bug 1: in KiB, with small peaks of 512,000 + (37j mod 4096), the risk is 1.9% for a grant that 18 of the 50 exceed.

**2. In a long history, a job is refused on a slope that a dozen runs show to have levelled off.**
- Input: for j from 0 to 11, a job has input 1010 + 10j and peak 3500. Then for j from 0 to 9999, a job has input 1 + (j mod 1000) and peak 500 + 3 × input. Ask about input 8000.
- Right answer: a plan. NOTES.md says that an estimate must hold on the six or more runs with the largest inputs, if those clearly rise more slowly. README.md says that a dozen level runs without noise are enough. With 1900 rising jobs in place of 10,000, it does give a plan.
- It gave: `NoSizeFits`, with an estimate of 24,140. After the next small job is reported, it gives a plan again. With 100,000 rising jobs, even 50 level ones don't help: it refused after each of the next 40 reports.

**3. In a long history, rare large jobs get up to eight times the size that fits, and the grant jumps as small jobs are reported.**
- Input: sizes double from 1024 to 131,072. For j from 1 to 20, a job has input 500j and peak 1000 + input² / 1000. Then for j from 0 to 49,999, a job has input 10 + (j mod 11), and needs (90 + (8j mod 21))% of 1000. Ask about inputs that have run.

  | Input | Its peak | Right grant | Grant given | Risk given |
  |-:|-:|-:|-:|-:|
  | 1000 | 2000 | 4096 or less | 16,384 | 65% |
  | 2000 | 5000 | 8192 | 65,536 | 28% |
  | 4000 | 17,000 | 32,768 | 65,536 | 36% |

- Why: the large jobs lie exactly on a square, and the small ones within a tenth of it. NOTES.md says that the fit follows that shape. With 1900 small jobs it gives the right grants, with risks under 0.01%, and so it does with 50,004.
- A square root goes wrong sooner. Let the same inputs need 500 × √input, with the same percentages for the small ones. From 10,000 small jobs on, input 4000, which finished with 31,622, mostly gets 65,536, and at 100,000 it often gets 131,072.

### For the owner to decide
README.md or NOTES.md allows each of these, but each could hurt a user.
- **Marked reruns can keep old runs for good, in spite of a limit.** The limit is 100, and every input is 1000. One job runs out of 1024, and its marked retry finishes with 12,000. Then 5000 jobs need 12,000, and 5000 need 1500. Every tenth is marked `is_retry`, as a scheduler might do after a machine fails. The plan is 2048, then 16,384, with a risk of 46%, where without the marks it's 0.05%. README.md says to mark a run "that repeats a failed run", and not just one that ran out.
- **A first job that's too large gets its kind refused, with no end.** Under a ceiling of 8192, the only job finished with 9000 at input 1000. Inputs 1000 and 5000 are refused on an estimate, and so is 999, though README.md says only inputs as large. Rule 7 keeps one job from doing that only for `seen_above`.
- **Jobs that were killed early give a low risk on no evidence.** With a second resource, disk, 20 jobs run out of 1024 of disk when they've used 50 of their 8192 of memory. None has finished, yet the next gets 1024 of memory, with a risk of 0.2%.
- **Stopped runs beyond the finished ones count for little.** For j from 0 to 99, a job has input 1 + j and peak 900 + (37j mod 100), and another with input 1000 + j runs out of 16,384. Input 999 gets 4096, with a risk of no fit of 33%, though all 100 jobs near it needed more than the largest size.
- **After only empty inputs, a retry goes straight to the largest size.** Sizes double from 1024 to 131,072, and 20 jobs with input 0 need 500 to 519. A job with input 1000 that needs 1500 is killed at 1024, and then gets 131,072.
