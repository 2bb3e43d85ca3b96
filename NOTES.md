# Notes

## Open questions for the owner
- **When does today become a past day?** A snow day is called that morning, so a day can change until its first bell. A closure that nobody published in time can't be recorded afterward.
- **What if it snows on an exam day?** The closure is refused until the principal takes the pin off. Nothing else ever takes one off.
- **What is a swap?** Trading two whole dates gives no lost minutes back, so here a swap changes which periods meet in one day's class times.
- **Does pushing lengthen the term?** No. The rotation days that are pushed past its last day are lost.
- **Should every period get the same time?** It's assumed so, over the whole term. An advisory that's meant to meet less often would always count as the least taught.
- **Are there lunch waves?** A day may have several lunches, but each is for the whole school, since nothing may overlap.

## Rules that must always hold
1. Classes, breaks and lunches fill each school day exactly, with no hole and no overlap, and lunch is always at its fixed time.
2. A day that has begun never changes.
3. A pinned exam day never changes.
4. A swap is called fairer only if it narrows the gap between the most and the least taught periods.
5. Only the principal changes the published schedule, and what's published is what the principal was shown.
6. A family is shown every day that changed for their student, and nobody else sees their students.
