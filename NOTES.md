# Notes

## Open questions
- **Are sizes requested one resource at a time?** I assumed so: any allowed amount of memory can go with any allowed amount of disk. A menu of whole machines isn't modeled.
- **What does a failure cost?** The spec doesn't say. By default it wastes its whole grant, and the caller can change that share and add a fixed penalty. All runs count as equally long, since no durations are reported.
- **What shape is the fit?** I chose a base amount plus a multiple of the input, its square or its square root, which never falls. A job that grows some other way is still served, by its leftover errors and its ladder, but with more waste.

## Rules that always hold
1. I'm never told to request a size that I can't request.
2. A retry always gets more of the resource that ran out, and the ladder only goes up, to the largest size.
3. A run that hit its limit counts as needing more than that limit, and never as having fitted in it.
4. When no size is large enough, I'm told so, and I'm not told so while one is likely to do.
5. No other first grant or ladder has a lower expected waste, going by the runs that I reported.
6. A report that's refused changes nothing, and one kind of job never affects another's advice.
