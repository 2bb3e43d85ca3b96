# Notes

## Open questions for the owner
There are none.

## Rules that must always hold
1. Classes, breaks and lunches fill each school day exactly, with no hole and no overlap, and lunch is always at its fixed time. A day's bells are those of its own late start, assemblies and periods.
2. A day that has begun never changes.
3. A pinned exam day never changes.
4. A swap is called fairer only if it narrows the gap between the most and the least taught periods.
5. Only the principal changes the published schedule, and what's published is what the principal was shown.
6. A family is shown every day that changed for their student, and nobody else sees their students.
7. One principal always remains. The only one can't delete their account, and nobody changes their own role.
8. Where the school has a code, nobody signs up without it.
9. Pushing a closure and then calling it off with a push, with nothing in between, gives every day the rotation day and the periods that it had.
10. No request changes the school's time zone.

## Other rules that a user would notice
- School days are a term's Mondays to Fridays, apart from its holidays. The rotation starts on the first of them, and doesn't count the others.
- Terms can't overlap, and a new one can't start on a day that has begun. A school that starts in mid-year begins its term tomorrow. A term can't be edited, only deleted and set up again, which drops its drafts and its published changes. Its publications stay in the list.
- A day can change until its first bell, since a snow day is called that morning. A closure that nobody published in time can't be recorded afterward.
- Days are judged by the machine's clock in `SCHOOL_TIME_ZONE`. The operator may correct the zone by a restart, even if that lets a day that had begun be changed.
- Closing an exam day is refused until the principal takes the pin off. Nothing else ever takes one off.
- A day may have several lunches, but each is for the whole school, since nothing may overlap.
- Every open day ends at the regular time, and teaches all of its rotation day's periods. A change is refused if a class would be shorter than the term allows, or if the day would start after a lunch does.
- Classes between the same two lunches or assemblies are equally long, and odd minutes go to the earliest. Time that gets no class is a break. There's passing time between a class and whatever is next to it.
- A draft's changes apply in order, on top of what's published. A closure drops the day's late start and assemblies, and a closed day needs `regular` before it can have new ones.
- A push moves rotation days, with their swaps, and steps over exam days and closed days. Late starts and assemblies stay on their dates, and the term gets no longer.
- The rotation days that a push moves past the term's end are kept, in their order and with their swaps, and count for no teaching minutes. A later push puts those that it moves out in front of them. Skipping neither adds to them nor takes from them, and deleting the term drops them.
- A skipped day that reopens gets its own rotation day back. Reopening a pushed day with `skip` repeats the rotation day that it had. With `push`, it pulls the later days back, and the first of the kept days returns. Only if none is kept, as after a push that an earlier release published, does the term's last day follow on from the one before it, not counting exam days.
- A swap changes which periods meet in one day's class times. It doesn't trade two dates.
- Every period is meant to get the same time over the whole term, so an advisory that meets less often always counts as the least taught.
- A comparison suggests up to 20 swaps, on different days after today. Each is fairer given the ones before it, so take them from the top. Those that are taken count toward a choice's 100 swaps. The principal may publish any valid swap, fairer or not.
- Any change to the schedule, even a pin, makes earlier comparisons stale. Publishing removes the draft, and is refused if it would change no day.
- A day has changed for a student if it closed or reopened, or if its first bell, an assembly or one of their classes changed. Without `since`, it's compared with the current term as it was set up.
- With `since`, a deleted term's open days are shown as changed to `no_school`. A new term's days aren't changes, unless one of them was a deleted term's school day. Then each is compared with what its date had.
- A student's courses don't belong to a term, and a family edits them when their classes change. Each has to be in a period that some term has.
- If a student has courses, but none is in any period of a day's term, every class of that day counts as theirs, and is listed with no `course`. A deleted term's days go by that term's own periods. An earlier release didn't keep those, so a day that it deleted goes by the term that took its place, if that has the day's periods, and otherwise by the courses alone.
- An address may send 30 wrong or missing codes at once, and then one a minute. Past that, its sign-ups get 429, even with the right code. The code is checked before the name and password, and never appears in a reply or in the log.
- An empty `JOIN_CODE` has the wrong length, so it stops the start. Without the setting, a `code` is ignored.
- The only principal gets 409 `last_principal` if they try to leave. The operator first adds another, by starting with a new `PRINCIPAL_NAME`.
- The limits are: 200 bytes in a name; 366 dates, 20 periods, 30 rotation days, 10 lunches and 60 passing minutes in a term; 10 assemblies a day; 400 changes in a draft; 100 swaps in a choice; 1,000 drafts; and 20 students a family.
